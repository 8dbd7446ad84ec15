// Everything that the director has entered.
import json { Json }
import time { Date }
import ./conditions { Conditions, Obstacle }
import ./history { History, Program, played_programs }
import ./names { Name, Speller }
import ./passengers { Group }
import ./repertoire { Bill, Show }

pub type Logbook {
  pub shows: Map<Name, Show> = Map(),
  pub groups: Map<Name, Group> = Map(),
  pub conditions: Conditions = Conditions(),
  pub history: History = Map(),

  // What the passengers have been told. One that has become impossible stays here until its evening
  // is printed again, so that it comes back if the forecast eases first.
  pub readonly printed: Map<Date, Bill> = Map(),
}

// A printed evening changes only when it has become impossible.
pub spec fn keeps_printed(was: Logbook, now: Logbook) -> Bool {
  every date, bill in was.printed {
    if was.can_play(bill.show, date) { now.printed.get(date) == bill }
  }
}

pub spec fn only_shows_differ(was: Logbook, now: Logbook) -> Bool {
  identical(now, Logbook { ..was, shows: now.shows })
}

pub spec fn only_conditions_differ(was: Logbook, now: Logbook) -> Bool {
  identical(now, Logbook { ..was, conditions: now.conditions })
}

pub spec fn only_groups_differ(was: Logbook, now: Logbook) -> Bool {
  identical(now, Logbook { ..was, groups: now.groups })
}

pub spec fn only_history_differs(was: Logbook, now: Logbook) -> Bool {
  identical(now, Logbook { ..was, history: now.history })
}

pub spec fn only_printed_differs(was: Logbook, now: Logbook) -> Bool {
  identical(now, Logbook { ..was, printed: now.printed })
}

pub Logbook is Json { is_saved = true }

pub fn Logbook.new() -> Logbook { Logbook {} }

pub fn Logbook.has_audience(self, date: Date) -> Bool {
  @groups.any((_, group) => group.is_aboard(date))
}

pub fn Logbook.obstacle(self, name: Name, date: Date) -> Obstacle? {
  claim (result is none) == @can_play(name, date)

  show = @shows.get(name) else return :retired
  @conditions.obstacle(show, date)
}

pub spec fn Logbook.can_play(self, name: Name, date: Date) -> Bool {
  @shows.get(name) is some(show)
    and @conditions.has_performers(show, date)
    and @conditions.is_calm_enough(show, date)
}

// Nothing stops the show, unless it's seas that aren't entered yet.
pub spec fn Logbook.may_play(self, name: Name, date: Date) -> Bool {
  @shows.get(name) is some(show)
    and @conditions.has_performers(show, date)
    and not @conditions.is_too_rough(show, date)
}

// Returns the evening's printed show, unless that has become impossible.
pub fn Logbook.standing_bill(self, date: Date) -> Bill? {
  claim result
    == if @printed.get(date) is some(held) and @can_play(held.show, date) { held } else { none }

  bill = try @printed.get(date)
  if @obstacle(bill.show, date) is none { bill } else { none }
}

// Prints a show for the evening, or that it has none, unless its printed show still stands. Nothing
// else changes `printed`.
pub fn Logbook.print(edit self, date: Date, bill: Bill?) {
  claim @printed.get(date) == ((old self).standing_bill(date) else bill)
  claim every other: Date {
    other == date or @printed.get(other) == (old @printed).get(other)
  }

  claim keeps_printed(old self, self) and only_printed_differs(old self, self)

  if @standing_bill(date) is not none { return }
  if bill is some(chosen) { @printed[date] = chosen } else { @printed.swap_remove(date) }
}

// The printed evenings that haven't been recorded as played or canceled, in order.
pub fn Logbook.pending_dates(self) -> List<Date> {
  claim every date: Date {
    result.has(date) == (@printed.has(date) and not @history.has(date))
  }

  @printed.keys().filter(date => not @history.has(date)).sorted()
}

fn Logbook.played_and_printed(self) -> List<Program> {
  played_programs(@history) + @printed.map((_, bill) => Program.of(bill))
}

pub fn Logbook.show_names(self) -> Speller {
  Speller(@shows.keys() + @played_and_printed().flat_map(program => program.shows))
}

pub fn Logbook.group_names(self) -> Speller { Speller(@groups.keys()) }

pub fn Logbook.song_names(self) -> Speller {
  earlier =
    @played_and_printed().flat_map(program => program.billed.values().join([]) + program.songs)
  Speller(@shows.values().flat_map(show => show.songs) + earlier)
}

pub fn Logbook.performer_names(self) -> Speller {
  Speller(@shows.values().flat_map(show => show.performers) + @conditions.entered_performers())
}
