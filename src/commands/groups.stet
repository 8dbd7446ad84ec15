// The commands that say who boards and who leaves.
import cli
import time { Date }
import unicode
import /src/logbook { Logbook, only_groups_differ }
import /src/names { Name }
import /src/passengers { Group, People, Stay }
import ./wording { Refusal }

pub data BoardOptions {
  people: People,  // how many passengers
  on: Date,        // the day that they board, in time for that evening's show
  until: Date,     // the day that they leave, before that evening's show
} where on < until, "--until has to be after --on"

pub BoardOptions is cli.Cli { on as "--on DATE", until as "--until DATE" }

pub data RejoinOptions {
  on: Date,     // the day that they board again
  until: Date,  // the day that they leave again
} where on < until, "--until has to be after --on"

pub RejoinOptions is cli.Cli { on as "--on DATE", until as "--until DATE" }

pub data SplitOptions {
  people: People,  // how many passengers move to the new group
}

pub SplitOptions is cli.Cli

spec fn latest(group: Group) -> Stay { group.stays[group.stays.size - 1] }

// Nothing in the logbook has changed but these groups.
spec fn changes_only(was: Logbook, now: Logbook, changed: [Name]) -> Bool {
  only_groups_differ(was, now) and every name: Name {
    changed.has(name) or now.groups.get(name) == was.groups.get(name)
  }
}

pub fn board(edit book: Logbook, typed: Name, options: BoardOptions) -> Text {
  spec named = (old book).group_names().spell(typed)
  claim fails == (old book).groups.has(named)
  claim changes_only(old book, book, [named])
  claim if succeeds {
    book.groups.get(named) is some(group)
      and group.people == options.people
      and every evening: Date {
        group.is_aboard(evening) == (options.on <= evening < options.until)
      }
  }

  name = unused_name(book, typed)
  stay = Stay { boards: options.on, leaves: options.until }
  book.groups[name] = Group { people: options.people, stays: [stay] }
  describe(book, [name])
}

pub fn leave(edit book: Logbook, typed: Name, date: Date) -> Text {
  spec named = (old book).group_names().spell(typed)
  claim succeeds == ((old book).groups.get(named) is some(was) and latest(was).boards < date)
  claim changes_only(old book, book, [named])

  // The last stay ends on this date, and the earlier ones are as they were.
  claim if succeeds {
    (old book).groups.get(named) is some(was)
      and book.groups.get(named) is some(now)
      and now.people == was.people
      and now.stays
        == was.stays[..was.stays.size - 1] + [Stay { boards: latest(was).boards, leaves: date }]
  }

  name = find(book, typed)
  edit stay = book.groups[name].last_stay()
  if date <= stay.boards {
    fail Refusal { message: "{name} has to leave after it last boards, on {stay.boards}" }
  }

  stay.leaves = date
  describe(book, [name])
}

pub fn rejoin(edit book: Logbook, typed: Name, options: RejoinOptions) -> Text {
  spec named = (old book).group_names().spell(typed)
  claim succeeds == ((old book).groups.get(named) is some(was) and latest(was).leaves <= options.on)
  claim changes_only(old book, book, [named])
  claim if succeeds {
    (old book).groups.get(named) is some(was)
      and book.groups.get(named) is some(now)
      and now.people == was.people
      and now.stays == was.stays + [Stay { boards: options.on, leaves: options.until }]
  }

  name = find(book, typed)
  leaves = book.groups[name].last_stay().leaves
  if options.on < leaves {
    fail Refusal { message: "{name} can't rejoin before it leaves, on {leaves}" }
  }

  book.groups[name].stays.push(Stay { boards: options.on, leaves: options.until })
  describe(book, [name])
}

pub fn split(edit book: Logbook, typed: Name, typed_part: Name, options: SplitOptions) -> Text {
  spec named = (old book).group_names().spell(typed)
  spec part_named = (old book).group_names().spell(typed_part)
  claim succeeds
    == ((old book).groups.get(named) is some(was)
      and options.people < was.people
      and not (old book).groups.has(part_named))
  claim changes_only(old book, book, [named, part_named])

  // Nobody is lost or counted twice, and both parts have been aboard for the same evenings.
  claim if succeeds {
    (old book).groups.get(named) is some(was)
      and book.groups.get(named) is some(rest)
      and book.groups.get(part_named) is some(moved)
      and moved.people == options.people
      and moved.people + rest.people == was.people
      and moved.stays == was.stays
      and rest.stays == was.stays
  }

  name = find(book, typed)
  part_name = unused_name(book, typed_part)
  edit group = book.groups[name]
  if options.people >= group.people {
    fail Refusal { message: "--people has to be fewer than the {group.people} in {name}" }
  }

  part = group.split_off(options.people)
  book.groups[part_name] = part
  describe(book, [name, part_name])
}

pub fn remove(edit book: Logbook, typed: Name) -> Text {
  spec named = (old book).group_names().spell(typed)
  claim succeeds == (old book).groups.has(named)
  claim changes_only(old book, book, [named]) and not book.groups.has(named)

  name = find(book, typed)
  book.groups.retain((other, _) => other != name)
  "{name} is removed, as if it had never boarded.\n"
}

pub fn list(book: Logbook) -> Text {
  if book.groups.is_empty() { "There are no groups.\n" } else { describe(book, book.groups.keys()) }
}

fn find(book: Logbook, typed: Name) -> Name {
  name = book.group_names().spell(typed)
  if not book.groups.has(name) { fail Refusal { message: "there's no group called {name}" } }
  name
}

fn unused_name(book: Logbook, typed: Name) -> Name {
  name = book.group_names().spell(typed)
  if book.groups.has(name) {
    fail Refusal { message: "there's already a group called {name}" }
  }

  name
}

fn describe(book: Logbook, group_names: [Name]) -> Text {
  var rows = List<List<Text>>()
  for name in group_names {
    group = book.groups[name]
    stays = group.stays.map(stay => "boards {stay.boards}, leaves {stay.leaves}")
    rows.push([name, group.people.with_commas(), stays.join("; ")])
  }

  unicode.format_table(rows, [:left, :right])
}
