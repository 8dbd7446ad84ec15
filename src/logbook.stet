// Everything that the director has entered.
import json { Json }
import time { Date }
import ./conditions { Conditions, Obstacle }
import ./history { History, played_programs }
import ./names { Name, Speller }
import ./passengers { Group }
import ./repertoire { Show }

pub type Logbook {
  pub shows: Map<Name, Show> = Map(),
  pub groups: Map<Name, Group> = Map(),
  pub conditions: Conditions = Conditions(),
  pub history: History = Map(),
}

pub Logbook is Json { is_saved = true }

pub fn Logbook.new() -> Logbook { Logbook {} }

pub fn Logbook.has_audience(self, date: Date) -> Bool {
  @groups.any((_, group) => group.is_aboard(date))
}

pub fn Logbook.obstacle(self, name: Name, date: Date) -> Obstacle? {
  claim (result is none) == @can_play(name, date)

  show = @shows.get(name) else return :retired
  @conditions.obstacle(show, date)
}

pub spec fn Logbook.can_play(self, name: Name, date: Date) -> Bool {
  @shows.get(name) is some(show)
    and @conditions.has_performers(show, date)
    and @conditions.is_calm_enough(show, date)
}

pub fn Logbook.show_names(self) -> Speller {
  Speller(@shows.keys() + played_programs(@history).flat_map(program => program.shows))
}

pub fn Logbook.group_names(self) -> Speller { Speller(@groups.keys()) }

pub fn Logbook.song_names(self) -> Speller {
  played = played_programs(@history).flat_map(program => program.songs)
  Speller(@shows.values().flat_map(show => show.songs) + played)
}

pub fn Logbook.performer_names(self) -> Speller {
  Speller(@shows.values().flat_map(show => show.performers) + @conditions.entered_performers())
}
