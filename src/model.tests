// A slow model of one week at sea, written from the spec. It follows each passenger by themselves,
// and shares no code with the program, whose commands it types and whose output it reads.

type Day = Int where 1 <= it <= 7
type Few = Int where 1 <= it <= 4

table Act | songs: Str | performers: Str | max_sea: Int? {
  revue   | "x y"      | "Ana Bo"        | 2
  piano   | "y z"      | "Ana"           | none
  magic   | ""         | "Bo"            | 3
}

table Performer | text: Str {
  ana           | "Ana"
  bo            | "Bo"
}

pub type Step =
  | board(on: Day, nights: Few, people: Few)
  | sea(Day, Few)
  | available(Day, Performer, Bool)
  | played(Day, Act)
  | cancel(Day)
  | print(Day)

data Passenger { evenings: List<Int> }

pub type Model {
  passengers: List<Passenger> = [],
  seas: Map<Int, Int> = Map(),
  available: Set<(Int, Text)> = Set(),
  performed: Map<Int, List<Text>> = Map(),  // A canceled evening has no items.
  printed: Map<Int, Act> = Map(),
}

// Starts with enough entered that most evenings can have a show.
pub fn Model.new(lounge: fn(Str) -> Text) -> Model {
  for act in Act.all {
    var command = "show {act.name}"
    for song in act.songs.words() { command.add(" -s {song}") }
    for performer in act.performers.words() { command.add(" -p {performer}") }
    if act.max_sea is some(limit) { command.add(" --max-sea {limit}") }
    _ = lounge(command)
  }

  _ = lounge("sea {date(1)}..{date(5)} 1")
  _ = lounge("available {date(1)}..{date(6)} Ana Bo")
  var model = Model {}
  for day in 1..=5 { model.seas[day] = 1 }
  for day in 1..=6 { model.available.extend([(day, "Ana"), (day, "Bo")]) }
  model.apply(:board(1, 4, 1), lounge)
  model
}

fn date(day: Int) -> Text { "2025-03-{day.zero_pad(2)}" }

pub fn Model.apply(edit self, step: Step, lounge: fn(Str) -> Text) {
  match step {
    :board(on, nights, people) => {
      _ = lounge(
        "board g{@passengers.size} --people {people} --on {date(on)} --until {date(on + nights)}"
      )
      @passengers.grow_by(people, Passenger {
        evenings: List.filled_by(nights, night => on + night),
      })
    }
    :sea(day, height) => {
      _ = lounge("sea {date(day)} {height}")
      @seas[day] = height
    }
    :available(day, performer, true) => {
      _ = lounge("available {date(day)} {performer.text}")
      @available.add((day, performer.text))
    }
    :available(day, performer, false) => {
      _ = lounge("unavailable {date(day)} {performer.text}")
      @available.swap_remove((day, performer.text))
    }
    :played(day, act) => {
      _ = lounge("played {date(day)} {act.name}")
      @performed[day] = items(act)
    }
    :cancel(day) => {
      _ = lounge("cancel {date(day)}")
      @performed[day] = []
    }
    :print(day) => {
      chosen = @check_evening(day, lounge("print {date(day)}"))
      if chosen is some(act) { @printed[day] = act } else { @printed.swap_remove(day) }
    }
  }
}

pub fn Model.check_plan(self, lounge: fn(Str) -> Text) {
  plan = lounge("plan {date(1)}..{date(7)}")
  var as_planned = copy self
  for day in 1..=7 {
    for row in rows_of(day, plan) { expect row.expected == "{as_planned.repeats(row.item, day)}" }
    if @check_evening(day, plan) is some(act) { as_planned.performed[day] = items(act) }
  }
}

fn items(act: Act) -> List<Text> { "{act.name} {act.songs}".words().map(word => "{word}") }

fn Model.can_play(self, act: Act, day: Int) -> Bool {
  if act.max_sea is some(limit) and not (@seas.get(day) is some(sea) and sea <= limit) {
    return false
  }

  act.performers.words().all(performer => @available.has((day, performer)))
}

fn Model.repeats(self, item: Str, day: Int) -> Int {
  @passengers.count(
    passenger => passenger.evenings.has(day)
      and passenger.evenings.any(
        earlier => earlier < day
          and @performed.get(earlier) is some(performed)
          and performed.has(item)
      )
  )
}

// Checks one evening of a report, and returns the show that was chosen for it.
fn Model.check_evening(self, day: Int, report: Str) -> Act? {
  rows = rows_of(day, report)
  for row in rows { expect row.seen == "{@repeats(row.item, day)}" }

  listed = rows.map(row => row.item)
  if @performed.get(day) is some(performed) {
    expect listed == performed
    return none
  }

  if @printed.get(day) is some(printed) and @can_play(printed, day) {
    expect listed == items(printed)
  }

  if listed.is_empty() {
    has_audience = @passengers.any(passenger => passenger.evenings.has(day))
    expect not (has_audience and Act.all.any(act => @can_play(act, day)))
    return none
  }

  chosen = Act.from_name(listed[0]) else panic("an evening starts with its show")
  expect @can_play(chosen, day) and listed == items(chosen)
  chosen
}

data Row { item: Text, seen: Text, expected: Text }

fn rows_of(day: Int, report: Str) -> List<Row> {
  column = report.find_bytes("Program") else panic("a report has a heading")
  var rows = List<Row>(), is_this_evening = false
  for line in report.cut_text("\n\n").0.lines() {
    if not line.starts_with(" ") { is_this_evening = line.contains(date(day)) }
    if not is_this_evening or line.size <= column { continue }
    cells = line[column..].words().list()
    rows.push(Row { item: cells[0], seen: cells[1], expected: cells[2] })
  }

  rows
}
