// Gives an evening the show that the director names, or says why it can't have it.
import time { Date }
import /src/candidates { is_open_to }
import /src/logbook { Logbook }
import /src/names { Name }
import /src/planner { Plan, gives_show }
import /src/repertoire { Meters }
import ./shows
import ./wording { Refusal, explain, recorded_as }

pub fn plan(book: Logbook, date: Date, typed: Name, assumed_sea: Meters?) -> Plan {
  spec named = book.show_names().spell(typed)
  claim succeeds == (book.has_audience(date) and is_open_to(book, assumed_sea, named, date))
  claim if succeeds { gives_show(book, assumed_sea, named, date, result) }

  name = book.show_names().spell(typed)
  if not book.shows.has(name) { fail shows.unknown(name) }
  if book.history.get(date) is some(outcome) {
    fail Refusal { message: "{date} is already recorded as {recorded_as(outcome)}" }
  }

  if not book.has_audience(date) { fail Refusal { message: "nobody is aboard on {date}" } }
  planner.plan_with(book, date, name, assumed_sea)
    else fail Refusal { message: why_not(book, date, name, assumed_sea) }
}

// Says why a show in the repertoire isn't a candidate for an open evening.
fn why_not(book: Logbook, date: Date, name: Name, assumed_sea: Meters?) -> Text {
  cannot_play = "{name} can't play on {date}"
  if book.obstacle(name, date) is some(obstacle) and obstacle is not :unknown_sea {
    return "{cannot_play}: {explain(obstacle)}"
  }

  if book.standing_bill(date) is some(printed) {
    return "{date} is already printed with {printed.show}, which can still play"
  }

  unentered = "{cannot_play}: {explain(:unknown_sea)}"
  height = assumed_sea else return unentered
  if book.shows[name].max_sea is some(limit) and height > limit {
    return "{unentered}, and assumed {explain(:too_rough(height, limit))}"
  }

  "{unentered}, and no show can be its standby"
}
