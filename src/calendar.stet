// The studio's dates.
import time
import ./design { Day }

// Postgres has no year 0.
pub type Date = time.Date where it.year >= 1, "must be in the year 1 or later"

// Shenzhen is eight hours ahead of UTC all year.
pub fn today() -> time.Date { time.date(Clock.now() + 8h) }

pub fn date_of(day: Day) -> time.Date { time.Date.from_day_number(day) }
