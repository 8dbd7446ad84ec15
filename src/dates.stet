// A run of evenings, written as 2025-03-01 or 2025-03-01..2025-03-07.
import time { Date }

pub data Span { first: Date, last: Date } where first <= last

pub Span is Shown {
  fn text(self) -> Text {
    if @first == @last { "{@first}" } else { "{@first}..{@last}" }
  }
}

pub Span is FromText {
  misfit = "has to be a date, or two in order, as in 2025-03-01..2025-03-07"

  fn read(text: Str) -> Span? {
    (start, end) = text.cut_text("..")
    first = try Date.read(start)
    last = try Date.read(end else start)
    if first <= last { Span { first, last } } else { none }
  }
}

pub fn Span.has(self, date: Date) -> Bool {
  claim result == not (date < @first or @last < date)

  @first <= date <= @last
}

pub fn Span.list(self) -> List<Date> {
  // It has each of the evenings once, in order.
  claim every date: Date { result.has(date) == @has(date) }
  claim every at in 1..result.size { result[at - 1] < result[at] }

  @first.through(@last)
}

test "a span reads back as it was written" (span: Span) { expect Span.read("{span}") == span }

expect Span.read(each("", "..", "2025-03-01..", "2025-03-02..2025-03-01", "2025-02-30")) is none
