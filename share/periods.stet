// The spans of time that a report can cover. They go by the day of arrival, and end with today.
import time

pub table Period | label: Str       | days: Int? {
  month          | "Last 30 days"   | 30
  quarter        | "Last 90 days"   | 90
  year           | "Last 12 months" | 365
  ever           | "All time"       | none
}

pub fn Period.includes(self, day: time.Date, today: time.Date) -> Bool {
  today.day_number() - day.day_number() < (@days else return true)
}
