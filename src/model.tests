// A slow model of one week at sea, written from the spec. It follows each passenger by themselves,
// and shares no code with the program, whose commands it types and whose output it reads.
import time { Date }
import server/scenarios { read_file, run_command }

type Day = Int where 1 <= it <= 7
type Few = Int where 1 <= it <= 4
type Gap = Int where -1 <= it <= 2

data Days { first: Day, count: Few }

fn Days.list(self) -> List<Int> { List.filled_by(@count, at => @first + at) }

table Act | songs: Str | performers: Str | max_sea: Int? {
  revue   | "x y"      | "Ana Bo"        | 2
  piano   | "y z"      | "Ana"           | none
  magic   | ""         | "Bo"            | 3
}

type Song = x | y | z | encore

table Performer | text: Str {
  ana           | "Ana"
  bo            | "Bo"
}

// A step picks its group by position among those that there are, so that it seldom misses.
pub type Step =
  | board(on: Day, nights: Few, people: Few)
  | split(group: Few, people: Few)
  | leave(group: Few, Day)
  | rejoin(group: Few, nights_ashore: Gap, nights: Few)
  | remove(group: Few)
  | sea(Days, Few)
  | available(Days, Performer, Bool)
  | show(Act, songs_of: Act, needs_of: Act)
  | retire(Act)
  | played(Day, Act, second: Act?, skip: Song?, add: Song?)
  | cancel(Day)
  | forget(Day)
  | print(Days)

// Moves an entry about an evening to this one.
pub fn Step.on(self, day: Day) -> Step {
  days = Days { first: day, count: 1 }
  match self {
    :sea(_, height) => :sea(days, height)
    :available(_, performer, is_available) => :available(days, performer, is_available)
    :played(_, act, second, skip, add) => :played(day, act, second, skip, add)
    :cancel(_) => :cancel(day)
    :forget(_) => :forget(day)
    :print(_) => :print(days)
    else => self
  }
}

// A show that's replaced takes the songs of one act, and the performers and the limit of another.
data Version { songs_of: Act, needs_of: Act }

data Billing { act: Act, items: List<Text> }

data Passenger { group: Text, evenings: List<Int> = [], last_boards: Int = 0, last_leaves: Int = 0 }

fn Passenger.stay(edit self, boards: Int, leaves: Int) {
  @evenings.retain(evening => evening < boards)
  for evening in boards..leaves { @evenings.push(evening) }
  @last_boards = boards
  @last_leaves = leaves
}

pub type Model {
  repertoire: Map<Act, Version> = Map(),
  groups_named: Int = 0,
  passengers: List<Passenger> = [],
  seas: Map<Int, Int> = Map(),
  available: Set<(Int, Text)> = Set(),
  performed: Map<Int, List<Text>> = Map(),              // A canceled evening has no items.
  first_recorded: Map<(Int, Act), List<Text>> = Map(),  // Each show that an evening now lists.
  printed: Map<Int, Billing> = Map(),
  reply: Text = "",  // What the latest entry printed.
}

// Starts with enough entered that most evenings can have a show.
pub fn Model.new() -> Model {
  var model = Model {}
  for act in Act.all { model.show(act, Version { songs_of: act, needs_of: act }) }
  lounge("sea {date(1)}..{date(5)} 1")
  lounge("available {date(1)}..{date(6)} Ana Bo")
  for day in 1..=5 { model.seas[day] = 1 }
  for day in 1..=6 { model.available.extend([(day, "Ana"), (day, "Bo")]) }
  model.apply(:board(1, 4, 3))
  model
}

fn date(day: Int) -> Text {
  "{Date.parse("2025-02-28")?.plus_days(day) else panic("a voyage ends within the calendar")}"
}

fn dates(days: [Int]) -> Text { "{date(days[0])}..{date(days[days.size - 1])}" }

// Runs a command that has to succeed, and returns what it printed.
fn lounge(command: Str) -> ignorable Text {
  ran = run_command(command)
  expect (ran.exit_code, ran.stderr) == (0, "")
  ran.stdout
}

fn expect_refusal(command: Str) {
  saved = read_file("lounge.json")
  expect run_command(command).exit_code == 1
  expect read_file("lounge.json") == saved
}

pub fn Model.apply(edit self, step: Step) {
  known = @warnings()
  @reply = ""
  match step {
    :board(on, nights, people) => @board(on, on + nights, people)
    :split(group, people) => @split(@member_of(group).group, people)
    :leave(group, day) => @leave(@member_of(group), day)
    :rejoin(group, nights_ashore, nights) => {
      member = @member_of(group)
      on = member.last_leaves + nights_ashore
      @rejoin(member, on, on + nights)
    }
    :remove(group) => @remove(@member_of(group).group)
    :sea(days, height) => {
      @enter("sea {dates(days.list())} {height}")
      for day in days.list() { @seas[day] = height }
    }
    :available(days, performer, is_available) =>
      @enter_performer(days.list(), performer.text, is_available)
    :show(act, songs_of, needs_of) => @show(act, Version { songs_of, needs_of })
    :retire(act) => if @repertoire.has(act) {
      @enter("retire {act.name.upper_ascii()}")
      @repertoire.retain((other, _) => other != act)
    } else {
      expect_refusal("retire {act.name}")
    }
    :played(day, act, second, skip, add) =>
      @play(day, if second is some(other) { [act, other] } else { [act] }, skip, add)
    :cancel(day) => {
      @enter("cancel {date(day)}")
      @performed[day] = []
      @unlist(day, except: [])
    }
    :forget(day) => if @performed.has(day) {
      @enter("forget {date(day)}")
      @performed.swap_remove(day)
      @unlist(day, except: [])
    } else {
      expect_refusal("forget {date(day)}")
    }
    :print(days) => @print(days.list())
  }

  // The director is told at once of each warning that the step has made new.
  expect read_warnings(@reply) == @warnings().filter(warning => not known.has(warning))
}

fn Model.enter(edit self, command: Str) { @reply = lounge(command) }

fn Model.warnings(self) -> List<Text> {
  @printed.keys().filter(day => not @performed.has(day)).sorted().filter_map(day => @warning(day))
}

fn Model.warning(self, day: Int) -> Text? {
  billing = @printed[day]
  start = "{billing.act.name} was printed for {date(day)}"
  if @hindrance(billing.act, day) is some(reason) { return "{start}, but can't play: {reason}." }
  lost = billing.items.filter(item => not @items(billing.act).has(item))
  if lost.is_empty() {
    none
  } else {
    "{start} with songs that it no longer has: {lost.join(", ")}."
  }
}

// Returns a passenger of a group, or of an unknown one if there are none.
fn Model.member_of(self, position: Few) -> Passenger {
  members = @passengers.group_by(passenger => copy passenger.group).values()
  if members.is_empty() { return Passenger { group: "nobody", last_leaves: 2 } }
  members[(position - 1) % members.size][0]
}

fn Model.size_of(self, group: Str) -> Int {
  @passengers.count(passenger => passenger.group == group)
}

fn Model.new_group(edit self) -> Text {
  @groups_named += 1
  "g{@groups_named}"
}

fn Model.board(edit self, on: Int, until: Int, people: Few) {
  var passenger = Passenger { group: @new_group() }
  @enter("board {passenger.group} --people {people} --on {date(on)} --until {date(until)}")
  passenger.stay(on, until)
  @passengers.grow_by(people, passenger)
}

fn Model.split(edit self, group: Str, people: Few) {
  part = @new_group()
  command = "split {group.upper_ascii()} {part} --people {people}"
  if people >= @size_of(group) { return expect_refusal(command) }
  @enter(command)
  for _ in 0..people {
    edit moved = @passengers.first_where(passenger => passenger.group == group)
      else panic("the group has more people than move")
    moved.group = part
  }
}

fn Model.leave(edit self, member: Passenger, day: Int) {
  command = "leave {member.group.upper_ascii()} {date(day)}"
  if @passengers.is_empty() or day <= member.last_boards { return expect_refusal(command) }
  @enter(command)
  for edit passenger in @passengers {
    if passenger.group == member.group { passenger.stay(member.last_boards, day) }
  }
}

fn Model.rejoin(edit self, member: Passenger, on: Int, until: Int) {
  command = "rejoin {member.group.upper_ascii()} --on {date(on)} --until {date(until)}"
  if @passengers.is_empty() or on < member.last_leaves { return expect_refusal(command) }
  @enter(command)
  for edit passenger in @passengers {
    if passenger.group == member.group { passenger.stay(on, until) }
  }
}

fn Model.remove(edit self, group: Str) {
  command = "remove-group {group.upper_ascii()}"
  if @passengers.is_empty() { return expect_refusal(command) }
  @enter(command)
  @passengers.retain(passenger => passenger.group != group)
}

fn Model.enter_performer(edit self, days: [Int], performer: Str, is_available: Bool) {
  verb = if is_available { "available" } else { "unavailable" }
  command = "{verb} {dates(days)} {performer.upper_ascii()}"
  if not @repertoire.any((_, version) => version.needs_of.performers.words().has(performer)) {
    return expect_refusal(command)
  }

  @enter(command)
  for day in days {
    @available.swap_remove((day, performer))
    if is_available { @available.add((day, performer)) }
  }
}

fn Model.show(edit self, act: Act, version: Version) {
  var command = "show {act.name}"
  for song in version.songs_of.songs.words() { command.add(" -s {song}") }
  for performer in version.needs_of.performers.words() { command.add(" -p {performer}") }
  if version.needs_of.max_sea is some(limit) { command.add(" --max-sea {limit}") }
  if @repertoire.has(act) {
    expect_refusal(command)
    command.add(" --replace")
  } else {
    expect_refusal("{command} --replace")
  }

  @enter(command)
  @repertoire[act] = version
}

fn Model.play(edit self, day: Int, acts: [Act], skip: Song?, add: Song?) {
  var command = "played {date(day)} {acts.map(act => act.name.upper_ascii()).join(" ")}"
  if skip is some(song) { command.add(" --skip {song.name.upper_ascii()}") }
  if add is some(song) { command.add(" --add {song.name}") }

  var shows = Set<Text>(), songs = Set<Text>()
  for act in acts {
    billed = @starting_items(day, act) else return expect_refusal(command)
    shows.add(billed[0])
    songs.extend(billed[1..])
  }

  if skip is some(skipped) {
    if not songs.has(skipped.name) { return expect_refusal(command) }
    songs.retain(song => song != skipped.name)
  }

  if add is some(added) { songs.add(added.name) }
  @enter(command)
  @performed[day] = shows.keys() + songs.keys()
  @unlist(day, except: acts)
  for act in acts {
    @first_recorded[(day, act)] = @starting_items(day, act) else panic("the show was accepted")
  }
}

// A show, and then the songs that its record starts from.
fn Model.starting_items(self, day: Int, act: Act) -> List<Text>? {
  if @first_recorded.get((day, act)) is some(items) { return items }
  if @printed.get(day)?.act == act { return @printed[day].items }
  if @repertoire.has(act) { @items(act) } else { none }
}

fn Model.unlist(edit self, day: Int, except: [Act]) {
  @first_recorded.retain((key, _) => key.0 != day or except.has(key.1))
}

fn Model.print(edit self, days: [Int]) {
  drafted = @check_plan(days)
  report = lounge("print {dates(days)}")
  expect read_warnings(report) == @warnings()
  for day in days {
    if @performed.has(day) { continue }
    if drafted.get(day) is some(billing) {
      @printed[day] = billing
    } else {
      @printed.swap_remove(day)
    }
  }

  expect @check_report(days, report) == drafted
}

pub fn Model.check_week(self) {
  for day in 1..=8 { @check_seen(day) }
  _ = @check_plan(List.filled_by(10, at => 1 + at))
}

fn Model.check_seen(self, day: Int) {
  report = lounge("seen {date(day)}")
  expect report.lines()[0] == "Aboard on {date(day)}: {@aboard(day)}"
  rows = report.lines()[2..].map(line => line.words().map(word => "{word.trim_suffix(",")}"))
  expect rows.map(cells => cells[0]) == @repertoire.keys().flat_map(act => @items(act))
  for cells in rows {
    knowing = @knowing(cells[0], day)
    expect cells[1] == "{knowing.size}"
    expect cells[2..].sorted() == Set.of(knowing.map(passenger => passenger.group)).keys().sorted()
  }
}

fn Model.check_plan(self, days: [Int]) -> Map<Int, Billing> {
  saved = read_file("lounge.json")
  report = lounge("plan {dates(days)}")
  expect read_file("lounge.json") == saved
  expect read_warnings(report) == @warnings()

  unrecorded = @printed.keys().filter(day => day < days[0] and @standing(day) is not none).sorted()
  reminder = report.cut_text("counted only as expected: ").1 else ".\n"
  expect reminder == "{unrecorded.map(day => date(day)).join(", ")}.\n"
  @check_report(days, report)
}

// Checks the report of a plan or a print, and returns the shows that it chose.
fn Model.check_report(self, days: [Int], report: Str) -> Map<Int, Billing> {
  evenings = read_report(report)
  expect evenings.map(evening => evening.date) == days.map(day => date(day))

  var as_planned = copy self, chosen = Map<Int, Billing>()
  for day, _ in @printed {
    if @standing(day) is some(billing) { as_planned.performed[day] = billing.items }
  }

  for at, day in days {
    evening = evenings[at]
    expect evening.aboard == "{@aboard(day)}" and evening.status == @status(day)
    for row in evening.rows {
      expect row.seen == "{@repeats(row.item, day)}"
      expect row.expected == "{as_planned.repeats(row.item, day)}"
    }

    billing = @check_choice(day, evening.rows.map(row => row.item)) else continue
    as_planned.performed[day] = billing.items
    chosen[day] = billing
  }

  chosen
}

// Returns the printed show that an evening has to keep.
fn Model.standing(self, day: Int) -> Billing? {
  billing = try @printed.get(day)
  if @can_play(billing.act, day) and not @performed.has(day) { billing } else { none }
}

fn Model.status(self, day: Int) -> Str {
  if @performed.get(day) is some(items) {
    return if items.is_empty() { "canceled" } else { "played" }
  }

  if @standing(day) is not none { return "printed" }
  if @aboard(day) == 0 { return "nobody aboard" }
  if Act.all.any(act => @can_play(act, day)) { "draft" } else { "nothing can play" }
}

// A show in the repertoire, and then its present songs.
fn Model.items(self, act: Act) -> List<Text> {
  "{act.name} {@repertoire[act].songs_of.songs}".words().map(word => "{word}")
}

fn Model.can_play(self, act: Act, day: Int) -> Bool { @hindrance(act, day) is none }

fn Model.hindrance(self, act: Act, day: Int) -> Text? {
  needs = @repertoire.get(act)?.needs_of else return "it's out of the repertoire"
  for performer in needs.performers.words() {
    if not @available.has((day, performer)) { return "{performer} isn't available" }
  }

  limit = try needs.max_sea
  sea = @seas.get(day) else return "the seas haven't been entered"
  if sea <= limit { none } else { "seas of {sea} m are over its limit of {limit} m" }
}

fn Model.aboard(self, day: Int) -> Int {
  @passengers.count(passenger => passenger.evenings.has(day))
}

fn Model.repeats(self, item: Str, day: Int) -> Int { @knowing(item, day).size }

fn Model.knowing(self, item: Str, day: Int) -> List<Passenger> {
  @passengers.filter(
    passenger => passenger.evenings.has(day)
      and passenger.evenings.any(
        earlier => earlier < day
          and @performed.get(earlier) is some(performed)
          and performed.has(item)
      )
  )
}

// Checks the items that are listed for an evening, and returns the show that was chosen for it.
fn Model.check_choice(self, day: Int, listed: [Text]) -> Billing? {
  if @standing(day) is some(printed) {
    expect listed == printed.items
    return printed
  }

  if @status(day) != "draft" {
    expect listed == (@performed.get(day) else [])
    return none
  }

  chosen = Act.from_name(listed[0]) else panic("an evening starts with its show")
  expect @can_play(chosen, day) and listed == @items(chosen)
  Billing { act: chosen, items: listed }
}

data Row { item: Text, seen: Text, expected: Text }
data Evening { date: Text, aboard: Text, status: Text, rows: List<Row> = [] }

fn read_report(report: Str) -> List<Evening> {
  column = report.find_bytes("Program") else panic("a report has a heading")
  var evenings = List<Evening>()
  for line in report.cut_text("\n\n").0.lines()[1..] {
    heading = line.first_bytes(column).words().list()
    if not heading.is_empty() {
      evenings.push(Evening {
        date: heading[1],
        aboard: heading[2],
        status: heading[3..].join(" "),
      })
    }

    if line.size <= column { continue }
    cells = line[column..].words().list()
    evenings[evenings.size - 1].rows.push(Row {
      item: cells[0],
      seen: cells[1],
      expected: cells[2],
    })
  }

  evenings
}

fn read_warnings(reply: Str) -> List<Text> {
  reply.lines().filter(line => line.contains(" was printed for ")).map(line => "{line}")
}
