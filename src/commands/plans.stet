// The commands that plan evenings and print them.
import cli
import time { Date }
import /src/candidates { is_allowed, is_open_to }
import /src/dates { Span }
import /src/logbook { Logbook, keeps_printed, only_printed_differs }
import /src/names { Name }
import /src/planner { Plan, gives_show, is_expected }
import /src/repertoire { Lineup, Meters }
import /src/standby { has_right_standby, qualifies }
import ./named_show
import ./plan_report

pub data PlanOptions {
  dates: Span,
  assumed_sea: Meters?,  // in unentered seas, allow shows with at least this limit, with a standby
  show: Name?,           // give one evening this show, in place of the freshest
} where show is none or dates.first == dates.last, "--show is for one evening"

pub PlanOptions is cli.Cli {
  dates as "DATES"
  assumed_sea as "--assume-sea METERS"
  show as "--show NAME"
}

fn choose(book: Logbook, options: PlanOptions) -> Plan {
  spec date = options.dates.first
  claim if options.show is some(typed) {
    named = book.show_names().spell(typed)
    succeeds == (book.has_audience(date) and is_open_to(book, options.assumed_sea, named, date))
      and if succeeds { gives_show(book, options.assumed_sea, named, date, result) }
  } else {
    succeeds and identical(result, planner.plan(book, options.dates, options.assumed_sea))
  }

  // With or without a named show, the plan follows the same rules.
  claim if succeeds { result.dates == options.dates }
  claim if succeeds {
    every evening: Date {
      if options.dates.has(evening) {
        is_allowed(book, options.assumed_sea, evening, result.bill(evening))
          and is_expected(book, result.expected, evening, result.bill(evening))
      }
    }
  }

  claim if succeeds {
    every evening, lineup in result.lineups {
      has_right_standby(book, result.expected, evening, lineup)
    }
  }

  show = options.show else return planner.plan(book, options.dates, options.assumed_sea)
  named_show.plan(book, options.dates.first, show, options.assumed_sea)
}

pub fn draft(book: Logbook, options: PlanOptions) -> Text {
  plan_report.as_table(book, choose(book, options)) + plan_report.footnotes(book, options.dates)
}

pub fn print(edit book: Logbook, options: PlanOptions) -> Text {
  claim keeps_printed(old book, book)

  // Whatever is newly printed can play, or else waits only for its seas and has a standby that can
  // play in any.
  claim every date, lineup in book.printed {
    (old book).printed.get(date) == lineup or is_safe_to_print(book, lineup, date)
  }

  // It makes the choices that `draft` would. Each evening that isn't recorded then holds just the
  // shows and the songs that the report lists for it, and nothing else changes.
  spec drafted = choose(old book, options)
  claim if succeeds {
    result == plan_report.as_table(book, drafted) + plan_report.footnotes(old book, options.dates)
  }

  claim every date: Date {
    if succeeds and options.dates.has(date) and not book.history.has(date) {
      holds_as_listed(old book, book, date, drafted.lineups.get(date))
    }
  }

  claim every date: Date {
    if succeeds and options.dates.has(date) and not book.history.has(date) {
      is_expected(book, drafted.expected, date, book.standing_bill(date))
    } else {
      book.printed.get(date) == (old book).printed.get(date)
    }
  }

  claim only_printed_differs(old book, book)

  // Only a named show is refused, and otherwise it's the one that goes on.
  claim if fails { options.show is not none and identical(book, old book) }
  claim if succeeds and options.show is some(typed) {
    book.standing_bill(options.dates.first)?.show == (old book).show_names().spell(typed)
  }

  plan = choose(book, options)

  // These come first, to say why a printed show is being replaced.
  notes = plan_report.footnotes(book, options.dates)
  hold(edit book, plan)
  plan_report.as_table(book, plan) + notes
}

spec fn is_safe_to_print(book: Logbook, lineup: Lineup, date: Date) -> Bool {
  standby = lineup.standby else return book.can_play(lineup.show, date)
  book.can_play_or_awaits_seas(lineup.show, date)
    and qualifies(book, standby.show, lineup.show, date)
}

// The one thing that's held without being listed is a lost standby that nothing could replace.
spec fn holds_as_listed(was: Logbook, now: Logbook, date: Date, listed: Lineup?) -> Bool {
  now.printed.get(date) == listed
    or (now.printed.get(date) == was.printed.get(date)
      and was.printed.get(date) is some(held)
      and listed == Lineup.of(held.first())
      and was.ready_standby(date) is none)
}

// A recorded evening keeps whatever was printed for it, in case its record is forgotten.
fn hold(edit book: Logbook, plan: Plan) {
  claim only_printed_differs(old book, book) and keeps_printed(old book, book)
  claim every date: Date {
    if plan.dates.has(date) and not book.history.has(date) {
      book.printed.get(date) == (old book).reprinted(date, plan.lineups.get(date))
    } else {
      book.printed.get(date) == (old book).printed.get(date)
    }
  }

  evenings = plan.dates.list()
  for at, date in evenings {
    invariant only_printed_differs(old book, book) and keeps_printed(old book, book)
    invariant every other: Date {
      if evenings[..at].has(other) and not book.history.has(other) {
        book.printed.get(other) == (old book).reprinted(other, plan.lineups.get(other))
      } else {
        book.printed.get(other) == (old book).printed.get(other)
      }
    }

    if not book.history.has(date) { book.print(date, plan.lineups.get(date)) }
  }
}
