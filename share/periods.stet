// The spans of time that a report can cover. They go by the day of arrival, and end with today.
import time

pub table Period | label: Str       | days: Int? {
  month          | "Last 30 days"   | 30
  quarter        | "Last 90 days"   | 90
  year           | "Last 12 months" | 365
  ever           | "All time"       | none
}

pub fn Period.includes(self, day: time.Date, today: time.Date) -> Bool {
  today.day_number() - day.day_number() < (@days else return true)
}

test "a period has today and just enough days before it" {
  (period, days) = each((Period.month, 30), (Period.quarter, 90), (Period.year, 365))
  today = time.Date.of(2027, 3, 1) else never
  expect period.includes(today, today)
    and period.includes(today.plus_days(1 - days) else never, today)
  expect not period.includes(today.plus_days(-days) else never, today)
  expect Period.ever.includes(today.plus_days(-100 * days) else never, today)
}
