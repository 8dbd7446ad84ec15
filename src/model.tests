// A slow model of one week at sea, written from the spec. It follows each passenger by themselves,
// and shares no code with the program, whose commands it types and whose output it reads.
import time { Date }
import server/scenarios { read_file, run_command }

type Day = Int where 1 <= it <= 7
type Few = Int where 1 <= it <= 4
type Gap = Int where -1 <= it <= 2

table Act | songs: Str | performers: Str | max_sea: Int? {
  revue   | "x y"      | "Ana Bo"        | 2
  piano   | "y z"      | "Ana"           | none
  magic   | ""         | "Bo"            | 3
}

type Song = x | y | z | encore

table Performer | text: Str {
  ana           | "Ana"
  bo            | "Bo"
}

// A step picks its group by position among those that there are, so that it seldom misses.
pub type Step =
  | board(on: Day, nights: Few, people: Few)
  | split(group: Few, people: Few)
  | leave(group: Few, Day)
  | rejoin(group: Few, nights_ashore: Gap, nights: Few)
  | remove(group: Few)
  | sea(Day, Few)
  | available(Day, Performer, Bool)
  | show(Act, songs_of: Act, needs_of: Act)
  | retire(Act)
  | played(Day, Act, second: Act?, skip: Song?, add: Song?)
  | cancel(Day)
  | forget(Day)
  | print(Day)

// A show that's replaced takes the songs of one act, and the performers and the limit of another.
data Version { songs_of: Act, needs_of: Act }

data Billing { act: Act, items: List<Text> }

data Passenger { group: Text, evenings: List<Int> = [], last_boards: Int = 0, last_leaves: Int = 0 }

fn Passenger.stay(edit self, boards: Int, leaves: Int) {
  @evenings.retain(evening => evening < boards)
  for evening in boards..leaves { @evenings.push(evening) }
  @last_boards = boards
  @last_leaves = leaves
}

pub type Model {
  repertoire: Map<Act, Version> = Map(),
  groups_named: Int = 0,
  passengers: List<Passenger> = [],
  seas: Map<Int, Int> = Map(),
  available: Set<(Int, Text)> = Set(),
  performed: Map<Int, List<Text>> = Map(),  // A canceled evening has no items.
  printed: Map<Int, Billing> = Map(),
}

// Starts with enough entered that most evenings can have a show.
pub fn Model.new() -> Model {
  var model = Model {}
  for act in Act.all { model.show(act, Version { songs_of: act, needs_of: act }) }
  lounge("sea {date(1)}..{date(5)} 1")
  lounge("available {date(1)}..{date(6)} Ana Bo")
  for day in 1..=5 { model.seas[day] = 1 }
  for day in 1..=6 { model.available.extend([(day, "Ana"), (day, "Bo")]) }
  model.apply(:board(1, 4, 3))
  model
}

fn date(day: Int) -> Text {
  "{Date.parse("2025-02-28")?.plus_days(day) else panic("a voyage ends within the calendar")}"
}

// Runs a command that has to succeed, and returns what it printed.
fn lounge(command: Str) -> ignorable Text {
  ran = run_command(command)
  expect (ran.exit_code, ran.stderr) == (0, "")
  ran.stdout
}

fn expect_refusal(command: Str) {
  saved = read_file("lounge.json")
  expect run_command(command).exit_code == 1
  expect read_file("lounge.json") == saved
}

pub fn Model.apply(edit self, step: Step) {
  match step {
    :board(on, nights, people) => @board(on, on + nights, people)
    :split(group, people) => @split(@member_of(group).group, people)
    :leave(group, day) => @leave(@member_of(group), day)
    :rejoin(group, nights_ashore, nights) => {
      member = @member_of(group)
      on = member.last_leaves + nights_ashore
      @rejoin(member, on, on + nights)
    }
    :remove(group) => @remove(@member_of(group).group)
    :sea(day, height) => {
      lounge("sea {date(day)} {height}")
      @seas[day] = height
    }
    :available(day, performer, is_available) => @enter_performer(day, performer.text, is_available)
    :show(act, songs_of, needs_of) => @show(act, Version { songs_of, needs_of })
    :retire(act) => if @repertoire.has(act) {
      lounge("retire {act.name.upper_ascii()}")
      @repertoire.retain((other, _) => other != act)
    } else {
      expect_refusal("retire {act.name}")
    }
    :played(day, act, second, skip, add) =>
      @play(day, if second is some(other) { [act, other] } else { [act] }, skip, add)
    :cancel(day) => {
      lounge("cancel {date(day)}")
      @performed[day] = []
    }
    :forget(day) => if @performed.has(day) {
      lounge("forget {date(day)}")
      @performed.swap_remove(day)
    } else {
      expect_refusal("forget {date(day)}")
    }
    :print(day) => {
      chosen = @check_evening(day, lounge("print {date(day)}"))
      if @performed.has(day) { return }
      if chosen is some(printed) { @printed[day] = printed } else { @printed.swap_remove(day) }
    }
  }
}

// Returns a passenger of a group, or of an unknown one if there are none.
fn Model.member_of(self, position: Few) -> Passenger {
  members = @passengers.group_by(passenger => copy passenger.group).values()
  if members.is_empty() { return Passenger { group: "nobody", last_leaves: 2 } }
  members[(position - 1) % members.size][0]
}

fn Model.size_of(self, group: Str) -> Int {
  @passengers.count(passenger => passenger.group == group)
}

fn Model.new_group(edit self) -> Text {
  @groups_named += 1
  "g{@groups_named}"
}

fn Model.board(edit self, on: Int, until: Int, people: Few) {
  var passenger = Passenger { group: @new_group() }
  lounge("board {passenger.group} --people {people} --on {date(on)} --until {date(until)}")
  passenger.stay(on, until)
  @passengers.grow_by(people, passenger)
}

fn Model.split(edit self, group: Str, people: Few) {
  part = @new_group()
  command = "split {group.upper_ascii()} {part} --people {people}"
  if people >= @size_of(group) { return expect_refusal(command) }
  lounge(command)
  for _ in 0..people {
    edit moved = @passengers.first_where(passenger => passenger.group == group)
      else panic("the group has more people than move")
    moved.group = part
  }
}

fn Model.leave(edit self, member: Passenger, day: Int) {
  command = "leave {member.group.upper_ascii()} {date(day)}"
  if @passengers.is_empty() or day <= member.last_boards { return expect_refusal(command) }
  lounge(command)
  for edit passenger in @passengers {
    if passenger.group == member.group { passenger.stay(member.last_boards, day) }
  }
}

fn Model.rejoin(edit self, member: Passenger, on: Int, until: Int) {
  command = "rejoin {member.group.upper_ascii()} --on {date(on)} --until {date(until)}"
  if @passengers.is_empty() or on < member.last_leaves { return expect_refusal(command) }
  lounge(command)
  for edit passenger in @passengers {
    if passenger.group == member.group { passenger.stay(on, until) }
  }
}

fn Model.remove(edit self, group: Str) {
  command = "remove-group {group.upper_ascii()}"
  if @passengers.is_empty() { return expect_refusal(command) }
  lounge(command)
  @passengers.retain(passenger => passenger.group != group)
}

fn Model.enter_performer(edit self, day: Int, performer: Str, is_available: Bool) {
  verb = if is_available { "available" } else { "unavailable" }
  command = "{verb} {date(day)} {performer.upper_ascii()}"
  if not @repertoire.any((_, version) => version.needs_of.performers.words().has(performer)) {
    return expect_refusal(command)
  }

  lounge(command)
  if is_available {
    @available.add((day, performer))
  } else {
    @available.swap_remove((day, performer))
  }
}

fn Model.show(edit self, act: Act, version: Version) {
  var command = "show {act.name}"
  for song in version.songs_of.songs.words() { command.add(" -s {song}") }
  for performer in version.needs_of.performers.words() { command.add(" -p {performer}") }
  if version.needs_of.max_sea is some(limit) { command.add(" --max-sea {limit}") }
  if @repertoire.has(act) {
    expect_refusal(command)
    command.add(" --replace")
  }

  lounge(command)
  @repertoire[act] = version
}

fn Model.play(edit self, day: Int, acts: [Act], skip: Song?, add: Song?) {
  var command = "played {date(day)} {acts.map(act => act.name.upper_ascii()).join(" ")}"
  if skip is some(song) { command.add(" --skip {song.name.upper_ascii()}") }
  if add is some(song) { command.add(" --add {song.name}") }

  var shows = Set<Text>(), songs = Set<Text>()
  for act in acts {
    was_printed = @printed.get(day)?.act == act
    if not was_printed and not @repertoire.has(act) { return expect_refusal(command) }
    billed = if was_printed { copy @printed[day].items } else { @items(act) }
    shows.add(billed[0])
    songs.extend(billed[1..])
  }

  if skip is some(skipped) {
    if not songs.has(skipped.name) { return expect_refusal(command) }
    songs.retain(song => song != skipped.name)
  }

  if add is some(added) { songs.add(added.name) }
  lounge(command)
  @performed[day] = shows.keys() + songs.keys()
}

pub fn Model.check_week(self) {
  for day in 1..=8 { @check_seen(day) }
  @check_plan()
}

fn Model.check_seen(self, day: Int) {
  report = lounge("seen {date(day)}")
  expect report.lines()[0] == "Aboard on {date(day)}: {@aboard(day)}"
  rows = report.lines()[2..].map(line => line.words().map(word => "{word.trim_suffix(",")}"))
  expect rows.map(cells => cells[0]) == @repertoire.keys().flat_map(act => @items(act))
  for cells in rows {
    knowing = @knowing(cells[0], day)
    expect cells[1] == "{knowing.size}"
    expect cells[2..].sorted() == Set.of(knowing.map(passenger => passenger.group)).keys().sorted()
  }
}

fn Model.check_plan(self) {
  plan = lounge("plan {date(1)}..{date(7)}")
  var as_planned = copy self
  for day in 1..=7 {
    for row in rows_of(day, plan) { expect row.expected == "{as_planned.repeats(row.item, day)}" }
    if @check_evening(day, plan) is some(chosen) { as_planned.performed[day] = chosen.items }
  }
}

// A show in the repertoire, and then its present songs.
fn Model.items(self, act: Act) -> List<Text> {
  "{act.name} {@repertoire[act].songs_of.songs}".words().map(word => "{word}")
}

fn Model.can_play(self, act: Act, day: Int) -> Bool {
  needs = @repertoire.get(act)?.needs_of else return false
  if needs.max_sea is some(limit) and not (@seas.get(day) is some(sea) and sea <= limit) {
    return false
  }

  needs.performers.words().all(performer => @available.has((day, performer)))
}

fn Model.aboard(self, day: Int) -> Int {
  @passengers.count(passenger => passenger.evenings.has(day))
}

fn Model.repeats(self, item: Str, day: Int) -> Int { @knowing(item, day).size }

fn Model.knowing(self, item: Str, day: Int) -> List<Passenger> {
  @passengers.filter(
    passenger => passenger.evenings.has(day)
      and passenger.evenings.any(
        earlier => earlier < day
          and @performed.get(earlier) is some(performed)
          and performed.has(item)
      )
  )
}

// Checks one evening of a report, and returns the show that was chosen for it.
fn Model.check_evening(self, day: Int, report: Str) -> Billing? {
  rows = rows_of(day, report)
  for row in rows { expect row.seen == "{@repeats(row.item, day)}" }

  listed = rows.map(row => row.item)
  if @performed.get(day) is some(performed) {
    expect listed == performed
    return none
  }

  if @printed.get(day) is some(printed) and @can_play(printed.act, day) {
    expect listed == printed.items
    return printed
  }

  if listed.is_empty() {
    expect not (@aboard(day) > 0 and Act.all.any(act => @can_play(act, day)))
    return none
  }

  chosen = Act.from_name(listed[0]) else panic("an evening starts with its show")
  expect @aboard(day) > 0 and @can_play(chosen, day) and listed == @items(chosen)
  Billing { act: chosen, items: listed }
}

data Row { item: Text, seen: Text, expected: Text }

fn rows_of(day: Int, report: Str) -> List<Row> {
  column = report.find_bytes("Program") else panic("a report has a heading")
  var rows = List<Row>(), is_this_evening = false
  for line in report.cut_text("\n\n").0.lines() {
    if not line.starts_with(" ") { is_this_evening = line.contains(date(day)) }
    if not is_this_evening or line.size <= column { continue }
    cells = line[column..].words().list()
    rows.push(Row { item: cells[0], seen: cells[1], expected: cells[2] })
  }

  rows
}
