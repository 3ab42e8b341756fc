// Opening hours: a set of the 168 hours of the week, in UTC.
import json { Json }

pub const per_week = 7 * 24

// Hour 0 begins on Monday at 00:00.
pub type HourOfWeek = Int where 0 <= it < per_week

// The epoch was on a Thursday.
pub fn hour_of(time: Moment) -> HourOfWeek {
  (time.seconds().floor_div(3_600) + Int(Weekday.thu) * 24).floor_mod(per_week)
}

// Each day has a bit for each of its hours.
pub data Hours { days: [u32; 7] }

const whole_day: u32 = (1 << 24) - 1

pub const closed = Hours { days: [0; 7] }
pub const all_week = Hours { days: [whole_day; 7] }

pub fn Hours.has(self, hour: HourOfWeek) -> Bool { (@days[hour / 24] >> (hour % 24)) & 1 == 1 }

pub proof fn always_and_never() {
  claim every hour: HourOfWeek { all_week.has(hour) and not closed.has(hour) }
}

pub fn Hours.is_empty(self) -> Bool {
  claim result == every hour: HourOfWeek { not @has(hour) }

  prove every day in 0..7 {
    if @days[day] & whole_day != 0 {
      any hour: HourOfWeek { @has(hour) }
    }
  } by {
    prove every hour in 0..24 { @has(day * 24 + hour) == ((@days[day] >> hour) & 1 == 1) }
  }

  @days.all(day => day & whole_day == 0)
}

pub fn Hours.shared_with(self, other: Hours) -> Hours {
  claim every hour: HourOfWeek { result.has(hour) == (@has(hour) and other.has(hour)) }

  var days = @days
  for day in 0..7 { days[day] &= other.days[day] }
  Hours { days }
}

pub fn Hours.joined_with(self, other: Hours) -> Hours {
  claim every hour: HourOfWeek { result.has(hour) == (@has(hour) or other.has(hour)) }

  var days = @days
  for day in 0..7 { days[day] |= other.days[day] }
  Hours { days }
}

pub fn Hours.without(self, other: Hours) -> Hours {
  claim every hour: HourOfWeek { result.has(hour) == (@has(hour) and not other.has(hour)) }

  var days = @days
  for day in 0..7 { days[day] &= ~other.days[day] }
  Hours { days }
}

// The first hour from this one on that's open, or else `per_week`.
fn Hours.next_open(self, from: Size) -> Size {
  for day in from / 24..7 {
    skipped = max(from - day * 24, 0)
    open = (@days[day] & whole_day) >> skipped
    if open != 0 { return day * 24 + skipped + open.trailing_zeros() }
  }

  per_week
}

// Visits each run of closed hours, with its first hour and the next that's open. One that ends the
// week runs on past `per_week`, and the part of it that begins the week is also visited by itself.
pub fn Hours.each_closure(self, visit: fn(Size, Size)) {
  closed_hours = all_week.without(self)
  var from = closed_hours.next_open(0)
  while from < per_week {
    to = @next_open(from)
    visit(from, if to == per_week { per_week + @next_open(0) } else { to })
    from = closed_hours.next_open(to)
  }
}

// The longest run of closed hours, across the end of the week too.
pub fn Hours.longest_closure(self) -> Int {
  if @is_empty() { return per_week }
  var longest = 0
  @each_closure((from, to) => { longest = max(longest, to - from) })
  longest
}

pub type Weekday = mon | tue | wed | thu | fri | sat | sun
pub type OpeningHour = Int where 0 <= it <= 23
pub type ClosingHour = Int where 0 <= it <= 24

// Hours as clients write them. A window whose `to` is less than its `from` ends on the next day.
pub data Window { days: List<Weekday>, from: OpeningHour, to: ClosingHour }
  where from != to, "can't begin and end at the same hour. A whole day is from 0 to 24"

pub Window is Json

pub fn from_windows(windows: [Window]) -> Hours {
  var days = [u32(0); 7]
  for window in windows {
    end = if window.to < window.from { window.to + 24 } else { window.to }
    for day in window.days {
      for hour in window.from..end { days[(Int(day) + hour / 24) % 7] |= 1 << (hour % 24) }
    }
  }

  Hours { days }
}

// Returns windows that don't cross midnight. Days that have the same one share it.
pub fn Hours.windows(self) -> List<Window> {
  var windows = List<Window>()
  for day in Weekday.all {
    midnight = Int(day) * 24
    var from = 0
    while from < 24 {
      var to = from
      while to < 24 and @has(midnight + to) { to += 1 }
      if to > from {
        if windows.find_where(window => window.from == from and window.to == to) is some(same) {
          windows[same].days.push(day)
        } else {
          windows.push(Window { days: [day], from, to })
        }
      }

      from = to + 1
    }
  }

  windows
}
