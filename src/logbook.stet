// Everything that the director has entered.
import json { Json }
import ./names { Name, Speller }
import ./passengers { Group }
import ./repertoire { Show }

pub type Logbook { pub shows: Map<Name, Show> = Map(), pub groups: Map<Name, Group> = Map() }

pub Logbook is Json { is_saved = true }

pub fn Logbook.new() -> Logbook { Logbook {} }

pub fn Logbook.show_names(self) -> Speller { Speller(@shows.keys()) }

pub fn Logbook.group_names(self) -> Speller { Speller(@groups.keys()) }

pub fn Logbook.song_names(self) -> Speller { Speller(@shows.values().flat_map(show => show.songs)) }

pub fn Logbook.performer_names(self) -> Speller {
  Speller(@shows.values().flat_map(show => show.performers))
}
