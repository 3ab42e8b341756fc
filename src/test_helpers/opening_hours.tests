// Opening hours that are the same on every day of the week.
import ../hours { ClosingHour, Hours, OpeningHour, Weekday, Window }

pub fn daily_window(from: OpeningHour, to: ClosingHour) -> Window {
  Window { days: copy Weekday.all[..], from, to }
}

pub fn daily(from: OpeningHour, to: ClosingHour) -> Hours {
  hours.from_windows([daily_window(from, to)])
}
