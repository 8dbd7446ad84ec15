// What really happened in the lounge.
import time { Date }
import ./names { Name }

// Something that a passenger can recognize.
pub type Item = show(Name) | song(Name)

// All that's put on in one evening.
pub data Program { shows: List<Name>, songs: List<Name> }

pub type Outcome = played(Program) | canceled
pub type History = Map<Date, Outcome>

pub fn Program.has(self, item: Item) -> Bool {
  match item {
    :show(name) => @shows.has(name)
    :song(name) => @songs.has(name)
  }
}

pub fn played_programs(history: History) -> List<Program> {
  history.filter_map((_, outcome) => if outcome is :played(program) { program } else { none })
}
