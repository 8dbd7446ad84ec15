// Everything that the director has entered.
import json { Json }
import time { Date }
import ./conditions { Conditions, Obstacle }
import ./history { History, Program, played_programs }
import ./names { Name, Speller }
import ./passengers { Group }
import ./repertoire { Bill, Lineup, Show }

pub type Logbook {
  pub shows: Map<Name, Show> = Map(),
  pub groups: Map<Name, Group> = Map(),
  pub conditions: Conditions = Conditions(),
  pub history: History = Map(),

  // What the passengers have been told. One that has become impossible stays here until its evening
  // is printed again, so that it comes back if the forecast eases first.
  pub readonly printed: Map<Date, Lineup> = Map(),
}

// A printed evening changes only when one of its shows has become impossible, and neither show is
// replaced while it can play.
pub spec fn keeps_printed(was: Logbook, now: Logbook) -> Bool {
  every date, held in was.printed { is_kept(was, date, held, now.printed.get(date)) }
}

spec fn is_kept(book: Logbook, date: Date, held: Lineup, kept: Lineup?) -> Bool {
  if kept == held { return true }
  standby = held.standby else return not book.can_play(held.show, date)
  if book.can_play_or_awaits_seas(held.show, date) {
    return not book.can_play(standby.show, date)
      and kept is some(lineup)
      and lineup.first() == held.first()
      and lineup.standby is not none
  }

  not book.can_play(standby.show, date) or kept == Lineup.of(standby)
}

pub spec fn only_shows_differ(was: Logbook, now: Logbook) -> Bool {
  identical(now, Logbook { ..was, shows: now.shows })
}

pub spec fn only_conditions_differ(was: Logbook, now: Logbook) -> Bool {
  identical(now, Logbook { ..was, conditions: now.conditions })
}

pub spec fn only_groups_differ(was: Logbook, now: Logbook) -> Bool {
  identical(now, Logbook { ..was, groups: now.groups })
}

pub spec fn only_history_differs(was: Logbook, now: Logbook) -> Bool {
  identical(now, Logbook { ..was, history: now.history })
}

pub spec fn only_printed_differs(was: Logbook, now: Logbook) -> Bool {
  identical(now, Logbook { ..was, printed: now.printed })
}

pub Logbook is Json { is_saved = true }

pub fn Logbook.new() -> Logbook { Logbook {} }

pub fn Logbook.has_audience(self, date: Date) -> Bool {
  @groups.any((_, group) => group.is_aboard(date))
}

pub fn Logbook.obstacle(self, name: Name, date: Date) -> Obstacle? {
  claim (result is none) == @can_play(name, date)

  show = @shows.get(name) else return :retired
  @conditions.obstacle(show, date)
}

// Nothing stops the show, so one with a limit has entered seas within it. The `possible` command
// reports this.
pub spec fn Logbook.can_play(self, name: Name, date: Date) -> Bool {
  @shows.get(name) is some(show)
    and @conditions.has_performers(show, date)
    and @conditions.is_calm_enough(show, date)
}

// Nothing stops the show, unless it's seas that aren't entered yet.
pub spec fn Logbook.can_play_or_awaits_seas(self, name: Name, date: Date) -> Bool {
  @shows.get(name) is some(show)
    and @conditions.has_performers(show, date)
    and not @conditions.is_too_rough(show, date)
}

// Why a printed evening's first show can't play. One that was printed with a standby needs no sea
// entry, even if that standby is lost.
pub fn Logbook.first_obstacle(self, held: Lineup, date: Date) -> Obstacle? {
  claim (result is none) == @first_stands(held, date)

  obstacle = try @obstacle(held.show, date)
  if obstacle is :unknown_sea and held.standby is not none { none } else { obstacle }
}

pub spec fn Logbook.first_stands(self, held: Lineup, date: Date) -> Bool {
  if held.standby is none {
    @can_play(held.show, date)
  } else {
    @can_play_or_awaits_seas(held.show, date)
  }
}

// Returns the evening's printed standby, unless that can't play.
pub fn Logbook.ready_standby(self, date: Date) -> Bill? {
  claim result
    == if @printed.get(date)?.standby is some(held) and @can_play(held.show, date) {
      held
    } else {
      none
    }

  standby = try @printed.get(date)?.standby
  if @obstacle(standby.show, date) is none { standby } else { none }
}

// Returns what's printed for the evening while its first show stands, and otherwise its standby
// alone, if that can take over.
pub fn Logbook.standing_lineup(self, date: Date) -> Lineup? {
  claim result
    == if @printed.get(date) is some(held) and @first_stands(held, date) {
      held
    } else if @ready_standby(date) is some(standby) {
      Lineup.of(standby)
    } else {
      none
    }

  lineup = try @printed.get(date)
  if @first_obstacle(lineup, date) is none { lineup } else { Lineup.of(try @ready_standby(date)) }
}

// Returns the printed show that goes on, unless the evening has become impossible.
pub fn Logbook.standing_bill(self, date: Date) -> Bill? {
  claim result
    == if @printed.get(date) is some(held) and @first_stands(held, date) {
      Bill { show: held.show, songs: held.songs }
    } else {
      @ready_standby(date)
    }

  (try @standing_lineup(date)).first()
}

// What the evening holds once this is printed for it: whatever still stands, and the offer in place
// of the rest. A lost standby stays until there's another, so that it can come back.
pub fn Logbook.reprinted(self, date: Date, offer: Lineup?) -> Lineup? {
  standing = @standing_lineup(date) else return offer
  if standing.standby is none or @ready_standby(date) is not none { return standing }
  Lineup { ..standing, standby: offer?.standby else standing.standby }
}

// Prints shows for the evening, or that it has none, except where its printed ones still stand.
// Nothing else changes `printed`.
pub fn Logbook.print(edit self, date: Date, offer: Lineup?) {
  claim @printed.get(date) == (old self).reprinted(date, offer)
  claim every other: Date {
    other == date or @printed.get(other) == (old @printed).get(other)
  }

  claim keeps_printed(old self, self) and only_printed_differs(old self, self)

  if @reprinted(date, offer) is some(lineup) {
    @printed[date] = lineup
  } else {
    @printed.swap_remove(date)
  }
}

// The printed evenings that haven't been recorded as played or canceled, in order.
pub fn Logbook.pending_dates(self) -> List<Date> {
  claim every date: Date {
    result.has(date) == (@printed.has(date) and not @history.has(date))
  }

  @printed.keys().filter(date => not @history.has(date)).sorted()
}

fn Logbook.played_and_printed(self) -> List<Program> {
  bills = @printed.values().flat_map(lineup => lineup.bills())
  played_programs(@history) + bills.map(bill => Program.of(bill))
}

pub fn Logbook.show_names(self) -> Speller {
  Speller(@shows.keys() + @played_and_printed().flat_map(program => program.shows))
}

pub fn Logbook.group_names(self) -> Speller { Speller(@groups.keys()) }

pub fn Logbook.song_names(self) -> Speller {
  earlier = @played_and_printed()
    .flat_map(program => program.starting_songs.values().join([]) + program.songs)
  Speller(@shows.values().flat_map(show => show.songs) + earlier)
}

pub fn Logbook.performer_names(self) -> Speller {
  Speller(@shows.values().flat_map(show => show.performers) + @conditions.entered_performers())
}
