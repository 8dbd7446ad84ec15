// The seas and the performers of each evening, and which shows they allow.
import json { Json }
import time { Date }
import ./dates { Span }
import ./names { Name }
import ./repertoire { Meters, Show }

data SeaEntry { dates: Span, height: Meters }
data PerformerEntry { dates: Span, performers: List<Name>, are_available: Bool }

// Entries are kept in the order that they were made, and the latest one for an evening wins.
pub type Conditions { seas: List<SeaEntry> = [], performers: List<PerformerEntry> = [] }

pub Conditions is Json

pub fn Conditions.new() -> Conditions {
  claim every date: Date { result.sea(date) is none }
  claim every performer: Name {
    every date: Date { not result.is_available(performer, date) }
  }

  Conditions {}
}

pub fn Conditions.sea(self, date: Date) -> Meters? {
  @seas.last_where(entry => entry.dates.has(date))?.height
}

pub fn Conditions.has_sea(self, date: Date) -> Bool { @sea(date) is not none }

pub fn Conditions.is_available(self, performer: Name, date: Date) -> Bool {
  latest =
    @performers.last_where(entry => entry.dates.has(date) and entry.performers.has(performer))
  latest is some(entry) and entry.are_available
}

pub fn Conditions.entered_performers(self) -> List<Name> {
  @performers.flat_map(entry => entry.performers)
}

// These evenings have this sea, and all else is as it was.
pub spec fn sets_sea(was: Conditions, now: Conditions, dates: Span, height: Meters) -> Bool {
  now.performers == was.performers and every date: Date {
    if dates.has(date) { now.sea(date) == height } else { now.sea(date) == was.sea(date) }
  }
}

pub fn Conditions.enter_sea(edit self, dates: Span, height: Meters) {
  claim sets_sea(old self, self, dates, height)

  @seas.push(SeaEntry { dates, height })
}

// These performers can or can't perform on these evenings, and all else is as it was.
pub spec fn sets_performers(
  was: Conditions,
  now: Conditions,
  dates: Span,
  performers: [Name],
  are_available: Bool,
) -> Bool {
  now.seas == was.seas and every performer: Name {
    every date: Date {
      if dates.has(date) and performers.has(performer) {
        now.is_available(performer, date) == are_available
      } else {
        now.is_available(performer, date) == was.is_available(performer, date)
      }
    }
  }
}

pub fn Conditions.enter_performers(
  edit self,
  dates: Span,
  performers: [Name],
  are_available: Bool,
) {
  claim sets_performers(old self, self, dates, performers, are_available)

  @performers.push(PerformerEntry { dates, performers, are_available })
}

// Makes the first evening's performers available on the others too, unless an entry says otherwise.
pub fn Conditions.suppose_performers_stay(edit self, dates: Span) {
  performers = Set.of(@entered_performers()).keys().filter(name => @is_available(name, dates.first))
  @performers.insert(0, PerformerEntry { dates, performers, are_available: true })
}

// Why a show can't play.
pub type Obstacle = missing(Name) | too_rough(sea: Meters, limit: Meters) | unknown_sea | retired

pub fn Conditions.obstacle(self, show: Show, date: Date) -> Obstacle? {
  claim (result is none) == (@has_performers(show, date) and @is_calm_enough(show, date))

  if show.performers.first_where(performer => not @is_available(performer, date)) is some(absent) {
    return :missing(absent)
  }

  limit = try show.max_sea
  sea = @sea(date) else return :unknown_sea
  if sea > limit { :too_rough(sea, limit) } else { none }
}

pub spec fn Conditions.has_performers(self, show: Show, date: Date) -> Bool {
  every performer in show.performers { @is_available(performer, date) }
}

pub spec fn Conditions.is_calm_enough(self, show: Show, date: Date) -> Bool {
  if show.max_sea is some(limit) { @sea(date) is some(sea) and sea <= limit } else { true }
}

pub spec fn Conditions.is_too_rough(self, show: Show, date: Date) -> Bool {
  show.max_sea is some(limit) and @sea(date) is some(sea) and sea > limit
}
