fn open_hours(hours: Hours) -> List<Int> {
  List.filled_by(per_week, hour => hour).filter(hour => hours.has(HourOfWeek(hour)))
}

test "a window includes its first hour and not its last" {
  expect open_hours(from_windows([Window { days: [:tue], from: 9, to: 11 }])) == [33, 34]
}

test "Sunday night runs into Monday morning" {
  expect open_hours(from_windows([Window { days: [:sun], from: 22, to: 2 }])) == [0, 1, 166, 167]
  expect open_hours(from_windows([Window { days: [:sun], from: 22, to: 0 }])) == [166, 167]
}

expect all_week.windows() == [Window { days: copy Weekday.all[..], from: 0, to: 24 }]
expect closed.windows().is_empty()

test "the windows that are sent describe the same hours" (windows: List<Window>) {
  hours = from_windows(windows)
  expect from_windows(hours.windows()) == hours
}

test "hours combine as sets do" (first: List<Window>, second: List<Window>) {
  (a, b) = (from_windows(first), from_windows(second))
  expect open_hours(a.shared_with(b)) == open_hours(a).filter(hour => b.has(HourOfWeek(hour)))
  expect open_hours(a.without(b)) == open_hours(a).filter(hour => not b.has(HourOfWeek(hour)))
  expect a.joined_with(b) == from_windows(first + second)
  expect a.is_empty() == open_hours(a).is_empty()
}

test "a moment is in the hour of the week that began before it" {
  monday = Moment.epoch() + 24h * (4 + 7 * each(-2, 0, 3_000))
  expect hour_of(monday) == 0 and hour_of(monday - 1us) == 167
  expect hour_of(monday + 34h - 1us) == 33 and hour_of(monday + 34h) == 34
}

expect all_week.longest_closure() == 0 and closed.longest_closure() == 168
expect from_windows([Window { days: [:wed], from: 0, to: 24 }]).longest_closure() == 144

test "the longest closure is the longest that any hour is from the next open one" (
  windows: List<Window>,
) {
  open = from_windows(windows)
  waits = List.filled_by(per_week, hour => {
    List.filled_by(per_week, later => open.has((hour + later) % per_week)).find(true) else per_week
  })

  expect waits.max() == open.longest_closure()
}
