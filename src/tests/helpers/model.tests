// A slow model of one week at sea, written from the spec. It follows each passenger by themselves,
// and shares no code with the program, whose commands it types and whose output it reads.
import server/scenarios { read_file }
import ./calendar { march }
import ./replies { read_plan, read_warnings }
import ./terminal { expect_refusal, lounge }

type Day = Int where 1 <= it <= 7
type Few = Int where 1 <= it <= 4
type Gap = Int where -1 <= it <= 2

data Days { first: Day, count: Few }

fn Days.list(self) -> List<Int> { List.filled_by(@count, at => @first + at) }

pub table Act | songs: Str | performers: Str | max_sea: Int? {
  revue       | "x y"      | "Ana Bo"        | 2
  piano       | "y z"      | "Ana"           | none
  magic       | ""         | "Bo"            | 3
  quiz        | ""         | "Bo"            | none
}

type Song = x | y | z | encore

table Performer | text: Str {
  ana           | "Ana"
  bo            | "Bo"
}

// What `show` is told about one part of a show. An act that lacks the part gives nothing.
type Part = omitted | cleared | taken_from(Act)

// A step picks its group by position among those that there are, so that it seldom misses.
pub type Step =
  | board(on: Day, nights: Few, people: Few)
  | split(group: Few, people: Few)
  | leave(group: Few, Day)
  | rejoin(group: Few, nights_ashore: Gap, nights: Few)
  | remove(group: Few)
  | sea(Days, Few)
  | available(Days, Performer, Bool)
  | show(Act, songs: Part, performers: Part, limit: Part)
  | retire(Act)
  | played(Day, Act, second: Act?, skip: Song?, add: Song?)
  | cancel(Day)
  | forget(Day)
  | print(Days, assumed_sea: Few?)
  | print_named(Day, Act, assumed_sea: Few?)

// Moves an entry about an evening to this one.
pub fn Step.on(self, day: Day) -> Step {
  days = Days { first: day, count: 1 }
  match self {
    :sea(_, height) => :sea(days, height)
    :available(_, performer, is_available) => :available(days, performer, is_available)
    :played(_, act, second, skip, add) => :played(day, act, second, skip, add)
    :cancel(_) => :cancel(day)
    :forget(_) => :forget(day)
    :print(_, assumed_sea) => :print(days, assumed_sea)
    :print_named(_, act, assumed_sea) => :print_named(day, act, assumed_sea)
    else => self
  }
}

// A show as it now stands.
data Version { songs: Text = "", performers: Text = "", max_sea: Int? = none }

data Billing { act: Act, items: List<Text> }

// What a report lists for an evening that isn't recorded.
data Choice { billing: Billing, standby: Billing? }

data Passenger { group: Text, evenings: List<Int> = [], last_boards: Int = 0, last_leaves: Int = 0 }

fn Passenger.stay(edit self, boards: Int, leaves: Int) {
  @evenings.retain(evening => evening < boards)
  for evening in boards..leaves { @evenings.push(evening) }
  @last_boards = boards
  @last_leaves = leaves
}

pub type Model {
  repertoire: Map<Act, Version> = Map(),
  groups_named: Int = 0,
  passengers: List<Passenger> = [],
  seas: Map<Int, Int> = Map(),
  available: Set<(Int, Text)> = Set(),
  performed: Map<Int, List<Text>> = Map(),              // A canceled evening has no items.
  first_recorded: Map<(Int, Act), List<Text>> = Map(),  // Each show that an evening now lists.
  printed: Map<Int, Billing> = Map(),
  standbys: Map<Int, Billing> = Map(),
  reply: Text = "",  // What the latest entry printed.
}

// Starts with enough entered that most evenings can have a show.
pub fn Model.new(has_forecast: Bool) -> Model {
  var model = Model {}
  for act in Act.all {
    model.show(act, :taken_from(act), :taken_from(act), :taken_from(act))
  }

  if has_forecast {
    lounge("sea {march(1)}..{march(5)} 1")
    for day in 1..=5 { model.seas[day] = 1 }
  }

  lounge("available {march(1)}..{march(6)} Ana Bo")
  for day in 1..=6 { model.available.extend([(day, "Ana"), (day, "Bo")]) }
  model.apply(:board(1, 4, 3))
  model
}

// Leaves the shows with a limit as the fresh ones, and prints them for seas that aren't entered.
pub fn Model.print_past_forecast(edit self) {
  @apply(:played(1, :piano, :quiz, none, none))
  @apply(:print(Days { first: 2, count: 3 }, 2))
  expect @standbys.has(2)
}

fn dates(days: [Int]) -> Text { "{march(days[0])}..{march(days[days.size - 1])}" }

pub fn Model.apply(edit self, step: Step) {
  known = @warnings()
  @reply = ""
  match step {
    :board(on, nights, people) => @board(on, on + nights, people)
    :split(group, people) => @split(@member_of(group).group, people)
    :leave(group, day) => @leave(@member_of(group), day)
    :rejoin(group, nights_ashore, nights) => {
      member = @member_of(group)
      on = member.last_leaves + nights_ashore
      @rejoin(member, on, on + nights)
    }
    :remove(group) => @remove(@member_of(group).group)
    :sea(days, height) => {
      @enter("sea {dates(days.list())} {height}")
      for day in days.list() { @seas[day] = height }
    }
    :available(days, performer, is_available) =>
      @enter_performer(days.list(), performer.text, is_available)
    :show(act, songs, performers, limit) => @show(act, songs, performers, limit)
    :retire(act) => if @repertoire.has(act) {
      @enter("retire {act.name.upper_ascii()}")
      @repertoire.retain((other, _) => other != act)
    } else {
      expect_refusal("retire {act.name}")
    }
    :played(day, act, second, skip, add) =>
      @play(day, if second is some(other) { [act, other] } else { [act] }, skip, add)
    :cancel(day) => {
      @enter("cancel {march(day)}")
      @performed[day] = []
      @unlist(day, except: [])
    }
    :forget(day) => if @performed.has(day) {
      @enter("forget {march(day)}")
      @performed.swap_remove(day)
      @unlist(day, except: [])
    } else {
      expect_refusal("forget {march(day)}")
    }
    :print(days, assumed_sea) => return @print(days.list(), assumed_sea)
    :print_named(day, act, assumed_sea) => return @print_named(day, act, assumed_sea)
  }

  // The director is told at once of each warning that the step has made new.
  expect read_warnings(@reply) == @warnings().filter(warning => not known.has(warning))
}

fn Model.enter(edit self, command: Str) { @reply = lounge(command) }

fn Model.warnings(self) -> List<Text> {
  var lines = List<Text?>()
  for day in @printed.keys().filter(day => not @performed.has(day)).sorted() {
    instead = if @takes_over(day) { " {@standbys[day].act.name} plays instead." } else { "" }
    lines.push(@warning(@printed[day], "for {march(day)}", @first_hindrance(day), instead))
    if @standbys.get(day) is some(standby) {
      lines.push(
        @warning(standby, "as the standby for {march(day)}", @hindrance(standby.act, day), "")
      )
    }
  }

  lines.filter_map(line => line)
}

fn Model.warning(self, billing: Billing, role: Str, hindrance: Text?, ending: Str) -> Text? {
  start = "{billing.act.name} was printed {role}"
  if hindrance is some(reason) { return "{start}, but can't play: {reason}.{ending}" }
  lost = billing.items.filter(item => not @items(billing.act).has(item))
  if lost.is_empty() {
    none
  } else {
    "{start} with songs that it no longer has: {lost.join(", ")}."
  }
}

// Returns a passenger of a group, or of an unknown one if there are none.
fn Model.member_of(self, position: Few) -> Passenger {
  members = @passengers.group_by(passenger => copy passenger.group).values()
  if members.is_empty() { return Passenger { group: "nobody", last_leaves: 2 } }
  members[(position - 1) % members.size][0]
}

fn Model.size_of(self, group: Str) -> Int {
  @passengers.count(passenger => passenger.group == group)
}

fn Model.new_group(edit self) -> Text {
  @groups_named += 1
  "g{@groups_named}"
}

fn Model.board(edit self, on: Int, until: Int, people: Few) {
  var passenger = Passenger { group: @new_group() }
  @enter("board {passenger.group} --people {people} --on {march(on)} --until {march(until)}")
  passenger.stay(on, until)
  @passengers.grow_by(people, passenger)
}

fn Model.split(edit self, group: Str, people: Few) {
  part = @new_group()
  command = "split {group.upper_ascii()} {part} --people {people}"
  if people >= @size_of(group) { return expect_refusal(command) }
  @enter(command)
  for _ in 0..people {
    edit moved = @passengers.first_where(passenger => passenger.group == group)
      else panic("the group has more people than move")
    moved.group = part
  }
}

fn Model.leave(edit self, member: Passenger, day: Int) {
  command = "leave {member.group.upper_ascii()} {march(day)}"
  if @passengers.is_empty() or day <= member.last_boards { return expect_refusal(command) }
  @enter(command)
  for edit passenger in @passengers {
    if passenger.group == member.group { passenger.stay(member.last_boards, day) }
  }
}

fn Model.rejoin(edit self, member: Passenger, on: Int, until: Int) {
  command = "rejoin {member.group.upper_ascii()} --on {march(on)} --until {march(until)}"
  if @passengers.is_empty() or on < member.last_leaves { return expect_refusal(command) }
  @enter(command)
  for edit passenger in @passengers {
    if passenger.group == member.group { passenger.stay(on, until) }
  }
}

fn Model.remove(edit self, group: Str) {
  command = "remove-group {group.upper_ascii()}"
  if @passengers.is_empty() { return expect_refusal(command) }
  @enter(command)
  @passengers.retain(passenger => passenger.group != group)
}

fn Model.enter_performer(edit self, days: [Int], performer: Str, is_available: Bool) {
  verb = if is_available { "available" } else { "unavailable" }
  command = "{verb} {dates(days)} {performer.upper_ascii()}"
  if not @repertoire.any((_, version) => version.performers.words().has(performer)) {
    return expect_refusal(command)
  }

  @enter(command)
  for day in days {
    @available.swap_remove((day, performer))
    if is_available { @available.add((day, performer)) }
  }
}

fn Model.show(edit self, act: Act, songs: Part, performers: Part, limit: Part) {
  var command = "show {act.name}", version = @repertoire.get(act) else Version {}
  if songs is :cleared {
    command.add(" --no-songs")
    version.songs = ""
  } else if songs is :taken_from(other) and other.songs != "" {
    for song in other.songs.words() { command.add(" -s {song}") }
    version.songs = other.songs
  }

  if performers is :cleared {
    command.add(" --no-performers")
    version.performers = ""
  } else if performers is :taken_from(other) {
    for performer in other.performers.words() { command.add(" -p {performer}") }
    version.performers = other.performers
  }

  if limit is :cleared {
    command.add(" --any-sea")
    version.max_sea = none
  } else if limit is :taken_from(other) and other.max_sea is some(height) {
    command.add(" --max-sea {height}")
    version.max_sea = height
  }

  if @repertoire.has(act) {
    expect_refusal(command)
    command.add(" --replace")
  } else {
    expect_refusal("{command} --replace")
  }

  @enter(command)
  @repertoire[act] = version
}

fn Model.play(edit self, day: Int, acts: [Act], skip: Song?, add: Song?) {
  var command = "played {march(day)} {acts.map(act => act.name.upper_ascii()).join(" ")}"
  if skip is some(song) { command.add(" --skip {song.name.upper_ascii()}") }
  if add is some(song) { command.add(" --add {song.name}") }

  var shows = Set<Text>(), songs = Set<Text>()
  for act in acts {
    billed = @starting_items(day, act) else return expect_refusal(command)
    shows.add(billed[0])
    songs.extend(billed[1..])
  }

  if skip is some(skipped) {
    if not songs.has(skipped.name) { return expect_refusal(command) }
    songs.retain(song => song != skipped.name)
  }

  if add is some(added) { songs.add(added.name) }
  @enter(command)
  @performed[day] = shows.keys() + songs.keys()
  @unlist(day, except: acts)
  for act in acts {
    @first_recorded[(day, act)] = @starting_items(day, act) else panic("the show was accepted")
  }
}

// A show, and then the songs that its record starts from.
fn Model.starting_items(self, day: Int, act: Act) -> List<Text>? {
  if @first_recorded.get((day, act)) is some(items) { return items }
  if @printed.get(day)?.act == act { return @printed[day].items }
  if @standbys.get(day)?.act == act { return @standbys[day].items }
  if @repertoire.has(act) { @items(act) } else { none }
}

fn Model.unlist(edit self, day: Int, except: [Act]) {
  @first_recorded.retain((key, _) => key.0 != day or except.has(key.1))
}

fn options(assumed_sea: Few?, named: Act?) -> Text {
  sea = if assumed_sea is some(height) { " --assume-sea {height}" } else { "" }
  if named is some(act) { "{sea} --show {act.name.upper_ascii()}" } else { sea }
}

fn Model.print_named(edit self, day: Int, act: Act, assumed_sea: Few?) {
  if not @can_name(act, day, assumed_sea) {
    for verb in ["plan", "print"] {
      expect_refusal("{verb} {march(day)}{options(assumed_sea, act)}")
    }

    return
  }

  @print([day], assumed_sea, named: act)
  expect @standing(day)?.act == act
}

fn Model.can_name(self, act: Act, day: Int, assumed_sea: Few?) -> Bool {
  if @performed.has(day) or @aboard(day) == 0 { return false }
  if @standing(day) is some(printed) { return printed.act == act }
  @can_choose(act, day, assumed_sea)
}

// Its warnings are those from before it, and no others.
fn Model.print(edit self, days: [Int], assumed_sea: Few?, named: Act? = none) {
  drafted = @check_plan(days, assumed_sea, named)
  report = lounge("print {dates(days)}{options(assumed_sea, named)}")
  expect read_warnings(report) == @warnings()
  for day in days {
    if @performed.has(day) { continue }
    if not @first_stands(day) {
      @printed.swap_remove(day)
      @standbys.swap_remove(day)
    }

    choice = drafted.get(day) else continue
    @printed[day] = choice.billing
    if choice.standby is some(standby) { @standbys[day] = standby }
  }

  expect @check_report(days, assumed_sea, report) == drafted
}

pub fn Model.check_week(self) {
  for day in 1..=8 { @check_seen(day) }
  @check_plans()
}

pub fn Model.check_plans(self) {
  _ = @check_plan(List.filled_by(10, at => 1 + at), none)
  _ = @check_plan(List.filled_by(10, at => 1 + at), 2)
}

fn Model.check_seen(self, day: Int) {
  report = lounge("seen {march(day)}")
  expect report.lines()[0] == "Aboard on {march(day)}: {@aboard(day)}"
  rows = report.lines()[2..].map(line => line.words().map(word => "{word.trim_suffix(",")}"))
  expect rows.map(cells => cells[0]) == @repertoire.keys().flat_map(act => @items(act))
  for cells in rows {
    knowing = @knowing(cells[0], day)
    expect cells[1] == "{knowing.size}"
    expect cells[2..].sorted() == Set.of(knowing.map(passenger => passenger.group)).keys().sorted()
  }
}

fn Model.check_plan(self, days: [Int], assumed_sea: Few?, named: Act? = none) -> Map<Int, Choice> {
  saved = read_file("lounge.json")
  report = lounge("plan {dates(days)}{options(assumed_sea, named)}")
  expect read_file("lounge.json") == saved
  expect read_warnings(report) == @warnings()

  unrecorded = @printed.keys().filter(day => day < days[0] and @standing(day) is not none).sorted()
  reminder = report.cut_text("counted only as expected: ").1 else "."
  expect reminder == "{unrecorded.map(day => march(day)).join(", ")}."
  @check_report(days, assumed_sea, report)
}

// Checks the report of a plan or a print, and returns the shows that it chose.
fn Model.check_report(self, days: [Int], assumed_sea: Few?, report: Str) -> Map<Int, Choice> {
  evenings = read_plan(report)
  expect evenings.map(evening => evening.date) == days.map(day => march(day))

  var as_planned = copy self, chosen = Map<Int, Choice>()
  for day, _ in @printed {
    if @standing(day) is some(billing) { as_planned.performed[day] = billing.items }
  }

  for at, day in days {
    evening = evenings[at]
    expect evening.aboard == "{@aboard(day)}" and evening.status == @status(day, assumed_sea)
    for row in evening.rows + evening.standby_rows {
      expect row.seen == "{@repeats(row.item, day)}"
      expect row.expected == "{as_planned.repeats(row.item, day)}"
    }

    billing = @check_choice(day, assumed_sea, evening.rows.map(row => row.item)) else continue
    as_planned.performed[day] = billing.items
    chosen[day] = Choice { billing, standby: none }
  }

  // A standby depends on the later evenings too.
  for at, day in days {
    previous = chosen.get(day - 1)?.standby?.act else @playable_standby(day - 1)?.act
    if edit chosen.get(day) is some(choice) {
      choice.standby = @standby(day, choice.billing.act, previous, as_planned)
    }

    expect evenings[at].standby_rows.map(row => row.item)
      == (chosen.get(day)?.standby?.items else [])
  }

  chosen
}

// Returns the standby that has to be listed under this show.
fn Model.standby(self, day: Int, first: Act, previous: Act?, as_planned: Model) -> Billing? {
  if @first_stands(day) {
    if not @standbys.has(day) { return none }
    if @playable_standby(day) is some(held) { return held }
  } else if @seas.has(day) or @repertoire[first].max_sea is none {
    return none
  }

  acts = @any_sea_acts(day).filter(act => act != first)
  lowest = try acts.map(act => as_planned.repeats(act.name, day)).min()
  freshest = acts.filter(act => as_planned.repeats(act.name, day) == lowest)
  fewest = try freshest.map(act => as_planned.due(act.name, day)).min()
  tied = freshest.filter(act => as_planned.due(act.name, day) == fewest)
  act = if tied.size > 1 and previous == tied[0] { tied[1] } else { tied[0] }
  Billing { act, items: @items(act) }
}

fn Model.any_sea_acts(self, day: Int) -> List<Act> {
  @repertoire.keys().filter(act => @repertoire[act].max_sea is none and @can_play(act, day))
}

fn Model.playable_standby(self, day: Int) -> Billing? {
  billing = try @standbys.get(day)
  if @can_play(billing.act, day) { billing } else { none }
}

fn Model.first_hindrance(self, day: Int) -> Text? {
  @hindrance(@printed[day].act, day, if @standbys.has(day) { 0 } else { none })
}

fn Model.first_stands(self, day: Int) -> Bool {
  @printed.has(day) and @first_hindrance(day) is none
}

fn Model.takes_over(self, day: Int) -> Bool {
  not @first_stands(day) and @playable_standby(day) is not none
}

// Returns the printed show that an evening has to keep.
fn Model.standing(self, day: Int) -> Billing? {
  if @performed.has(day) { return none }
  if @first_stands(day) { @printed[day] } else { @playable_standby(day) }
}

fn Model.can_choose(self, act: Act, day: Int, assumed_sea: Few?) -> Bool {
  @can_play(act, day)
    or (@hindrance(act, day, assumed_sea) is none and not @any_sea_acts(day).is_empty())
}

fn Model.status(self, day: Int, assumed_sea: Few?) -> Str {
  if @performed.get(day) is some(items) {
    return if items.is_empty() { "canceled" } else { "played" }
  }

  if @standing(day) is not none { return "printed" }
  if @aboard(day) == 0 { return "nobody aboard" }
  if Act.all.any(act => @can_choose(act, day, assumed_sea)) { "draft" } else { "nothing can play" }
}

// A show in the repertoire, and then its present songs.
fn Model.items(self, act: Act) -> List<Text> {
  "{act.name} {@repertoire[act].songs}".words().map(word => "{word}")
}

fn Model.can_play(self, act: Act, day: Int) -> Bool { @hindrance(act, day) is none }

fn Model.hindrance(self, act: Act, day: Int, assumed_sea: Int? = none) -> Text? {
  needs = @repertoire.get(act) else return "it's out of the repertoire"
  for performer in needs.performers.words() {
    if not @available.has((day, performer)) { return "{performer} isn't available" }
  }

  limit = try needs.max_sea
  sea = @seas.get(day) else assumed_sea else return "the seas haven't been entered"
  if sea <= limit { none } else { "seas of {sea} m are over its limit of {limit} m" }
}

fn Model.aboard(self, day: Int) -> Int {
  @passengers.count(passenger => passenger.evenings.has(day))
}

fn Model.repeats(self, item: Str, day: Int) -> Int { @knowing(item, day).size }

fn Model.knowing(self, item: Str, day: Int) -> List<Passenger> {
  @passengers.filter(
    passenger => passenger.evenings.has(day)
      and passenger.evenings.any(
        earlier => earlier < day
          and @performed.get(earlier) is some(performed)
          and performed.has(item)
      )
  )
}

fn Model.due(self, item: Str, day: Int) -> Int {
  @passengers.count(
    passenger => passenger.evenings.has(day)
      and passenger.evenings.any(
        later => later > day and @performed.get(later) is some(performed) and performed.has(item)
      )
  )
}

// Checks the items that are listed for an evening, and returns the show that was chosen for it.
fn Model.check_choice(self, day: Int, assumed_sea: Few?, listed: [Text]) -> Billing? {
  if @standing(day) is some(printed) {
    expect listed == printed.items
    return printed
  }

  if @status(day, assumed_sea) != "draft" {
    expect listed == (@performed.get(day) else [])
    return none
  }

  chosen = Act.from_name(listed[0]) else panic("an evening starts with its show")
  expect @can_choose(chosen, day, assumed_sea) and listed == @items(chosen)
  Billing { act: chosen, items: listed }
}
