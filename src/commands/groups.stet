// The commands that say who boards and who leaves.
import cli
import time { Date }
import unicode
import /src/logbook { Logbook }
import /src/names { Name }
import /src/passengers { Group, People, Stay }
import ./wording { Refusal }

pub data BoardOptions {
  people: People,  // how many passengers
  on: Date,        // the day that they board, in time for that evening's show
  until: Date,     // the day that they leave, before that evening's show
} where on < until, "--until has to be after --on"

pub BoardOptions is cli.Cli { on as "--on DATE", until as "--until DATE" }

pub data RejoinOptions {
  on: Date,     // the day that they board again
  until: Date,  // the day that they leave again
} where on < until, "--until has to be after --on"

pub RejoinOptions is cli.Cli { on as "--on DATE", until as "--until DATE" }

pub data SplitOptions {
  people: People,  // how many passengers move to the new group
}

pub SplitOptions is cli.Cli

pub fn board(edit book: Logbook, typed: Name, options: BoardOptions) -> Text {
  name = unused_name(book, typed)
  stay = Stay { boards: options.on, leaves: options.until }
  book.groups[name] = Group { people: options.people, stays: [stay] }
  describe(book, [name])
}

pub fn leave(edit book: Logbook, typed: Name, date: Date) -> Text {
  name = find(book, typed)
  edit stay = book.groups[name].last_stay()
  if date <= stay.boards {
    fail Refusal { message: "{name} has to leave after it last boards, on {stay.boards}" }
  }

  stay.leaves = date
  describe(book, [name])
}

pub fn rejoin(edit book: Logbook, typed: Name, options: RejoinOptions) -> Text {
  name = find(book, typed)
  leaves = book.groups[name].last_stay().leaves
  if options.on < leaves {
    fail Refusal { message: "{name} can't rejoin before it leaves, on {leaves}" }
  }

  book.groups[name].stays.push(Stay { boards: options.on, leaves: options.until })
  describe(book, [name])
}

pub fn split(edit book: Logbook, typed: Name, typed_part: Name, options: SplitOptions) -> Text {
  name = find(book, typed)
  part_name = unused_name(book, typed_part)
  edit group = book.groups[name]
  if options.people >= group.people {
    fail Refusal { message: "--people has to be fewer than the {group.people} in {name}" }
  }

  part = group.split_off(options.people)
  book.groups[part_name] = part
  describe(book, [name, part_name])
}

pub fn remove(edit book: Logbook, typed: Name) -> Text {
  name = find(book, typed)
  book.groups.retain((other, _) => other != name)
  "{name} is removed, as if it had never boarded.\n"
}

pub fn list(book: Logbook) -> Text {
  if book.groups.is_empty() { "There are no groups.\n" } else { describe(book, book.groups.keys()) }
}

fn find(book: Logbook, typed: Name) -> Name {
  name = book.group_names().spell(typed)
  if not book.groups.has(name) { fail Refusal { message: "there's no group called {name}" } }
  name
}

fn unused_name(book: Logbook, typed: Name) -> Name {
  name = book.group_names().spell(typed)
  if book.groups.has(name) {
    fail Refusal { message: "there's already a group called {name}" }
  }

  name
}

fn describe(book: Logbook, group_names: [Name]) -> Text {
  var rows = List<List<Text>>()
  for name in group_names {
    group = book.groups[name]
    stays = group.stays.map(stay => "boards {stay.boards}, leaves {stay.leaves}")
    rows.push([name, group.people.with_commas(), stays.join("; ")])
  }

  unicode.format_table(rows, [:left, :right])
}
