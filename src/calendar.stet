// The studio's dates.
import time
import server/db { Tx }
import server/row
import ./design { Day }

// Postgres has no year 0.
pub type Date = time.Date where it.year >= 1, "must be in the year 1 or later"

// This reads the database's clock, so that every copy of the server has the same date. Shenzhen is
// eight hours ahead of UTC all year.
pub fn today(edit tx: Tx) -> time.Date {
  row.required(
    tx.one<time.Date>("select (clock_timestamp() at time zone 'UTC' + interval '8 hours')::date")
  )
}

pub fn date_of(day: Day) -> time.Date { time.Date.from_day_number(day) }
