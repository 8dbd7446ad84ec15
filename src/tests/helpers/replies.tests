// Reads what the commands print.
import ./terminal { lounge }

pub data Row { item: Text, seen: Text, expected: Text }

pub data Evening {
  date: Text,
  aboard: Text,
  status: Text,
  rows: List<Row> = [],
  standby_rows: List<Row> = [],
}

// Reads the table of a `plan` or a `print`.
pub fn read_plan(report: Str) -> List<Evening> {
  column = report.find_bytes("Program") else panic("a report has a heading")
  var evenings = List<Evening>(), is_standby = false
  for line in report.cut_text("\n\n").0.lines()[1..] {
    heading = line.first_bytes(column).words().list()
    if not heading.is_empty() { is_standby = heading == ["standby"] }
    if not heading.is_empty() and not is_standby {
      evenings.push(Evening {
        date: heading[1],
        aboard: heading[2],
        status: heading[3..].join(" "),
      })
    }

    if line.size <= column { continue }
    cells = line[column..].words().list()
    edit evening = evenings[evenings.size - 1]
    edit rows = if is_standby { evening.standby_rows } else { evening.rows }
    counts = cells.last_items(2)
    rows.push(Row { item: cells[..cells.size - 2].join(" "), seen: counts[0], expected: counts[1] })
  }

  evenings
}

pub fn read_warnings(reply: Str) -> List<Text> {
  reply.lines().filter(line => line.contains(" was printed ")).map(line => "{line}")
}

// Runs a `plan` or a `print`, and returns each evening's status and show, and any standby.
pub fn lineups(arguments: Str) -> Text {
  var listed = List<Text>()
  for evening in read_plan(lounge(arguments)) {
    listed.push("{evening.status} {evening.rows[0].item}")
    if evening.standby_rows.first() is some(standby) { listed.push("standby {standby.item}") }
  }

  listed.join(", ")
}

// Runs a `plan` or a `print`, and returns its "Expected" column.
pub fn expected_counts(arguments: Str) -> List<Text> {
  read_plan(lounge(arguments))
    .flat_map(evening => evening.rows + evening.standby_rows)
    .map(row => row.expected)
}

// Runs `seen`, and returns its "Seen" column. Each name has to be one word.
pub fn seen_counts(date: Str) -> Text {
  lounge("seen {date}").lines()[2..].map(line => line.words().list()[1]).join(" ")
}
