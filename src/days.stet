// Calendar days, kept as numbers so that the day before is `day - 1`.
import time

pub type Day = time.DayNumber

// Reads a date written as YYYY-MM-DD.
pub fn parse(text: Str) -> Day? { time.Date.parse(text).map(date => date.day_number()) }

pub fn show(day: Day) -> Text { time.Date.from_day_number(day).text() }

expect parse("2024-02-29").map(day => show(day + 1)) == "2024-03-01"
expect parse("2023-02-29") is none and parse("1/2/2023") is none
