// What really happened in the lounge.
import json { Json }
import time { Date }
import ./names { Name }
import ./repertoire { Bill }

// Something that a passenger can recognize.
pub type Item = show(Name) | song(Name)

// All that's put on in one evening.
pub data Program {
  shows: List<Name>,
  songs: List<Name>,

  // Each show's songs before any were skipped or added, as of when it was first recorded here. Only
  // corrections use them. An older logbook's records have none.
  starting_songs: Map<Name, List<Name>> = Map(),
}

pub Program is Json { starting_songs as "billed" }

pub type Outcome = played(Program) | canceled
pub type History = Map<Date, Outcome>

pub fn Program.of(bill: Bill) -> Program { Program { shows: [bill.show], songs: bill.songs } }

pub fn Program.items(self) -> List<Item> {
  @shows.map(name => Item.show(name)) + @songs.map(name => Item.song(name))
}

pub fn Program.has(self, item: Item) -> Bool {
  claim result == @items().has(item)
  claim every name: Name {
    (item != :show(name) or result == @shows.has(name))
      and (item != :song(name) or result == @songs.has(name))
  }

  match item {
    :show(name) => @shows.has(name)
    :song(name) => @songs.has(name)
  }
}

pub fn played_programs(history: History) -> List<Program> {
  history.filter_map((_, outcome) => if outcome is :played(program) { program } else { none })
}
