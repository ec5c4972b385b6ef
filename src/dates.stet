// Calendar days as people write them, and the periods that grants run for.
must not panic

import time

pub type Date = time.Date where it.year >= 1900

// This ends a message such as "expected …".
pub const date_description = "a real date from 1900 on, written like 2026-03-31"

pub fn parse_date(text: Str) -> Date? { Date.of(try time.Date.parse(text)) }

// A period includes its first and last days. A side that's none has no limit.
pub data Period { start: Date? = none, end: Date? = none }

// Where a period stands on some day.
pub type Phase = not_started(start: Date) | running | ended(end: Date)

pub fn Period.phase_on(self, day: Date) -> Phase {
  if @start is some(start) and day < start { return :not_started(start) }
  if @end is some(end) and day > end { return :ended(end) }
  :running
}
