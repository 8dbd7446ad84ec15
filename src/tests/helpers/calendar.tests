// Short ways to write dates.
import time { Date }
import /src/dates { Span }

// For tests that call a module directly, where only the gaps between dates matter.
pub fn day(number: Int) -> Date { Date.from_day_number(number) }

pub fn days(first: Int, last: Int) -> Span { Span { first: day(first), last: day(last) } }

// A day of March 2025, as it's typed in a command. Later days run on into April.
pub fn march(number: Int) -> Text {
  "{Date.parse("2025-02-28")?.plus_days(number) else panic("a voyage ends within the calendar")}"
}
