// What's wrong with the evenings that are printed and not yet recorded.
import time { Date }
import /src/logbook { Logbook }
import /src/conditions { Obstacle }
import /src/names { Name }
import /src/repertoire { Bill }
import ./wording { explain }

pub type Trouble = cannot_play(why: Obstacle, instead: Name?) | lost_songs(List<Name>)

pub data Warning { date: Date, show: Name, is_standby: Bool, trouble: Trouble }

pub fn Warning.line(self) -> Text {
  printed = "{@show} was printed {if @is_standby { "as the standby " } else { "" }}for {@date}"
  match @trouble {
    :cannot_play(why, none) => "{printed}, but can't play: {explain(why)}.\n"
    :cannot_play(why, some(standby)) =>
      "{printed}, but can't play: {explain(why)}. {standby} plays instead.\n"
    :lost_songs(songs) => "{printed} with songs that it no longer has: {songs.join(", ")}.\n"
  }
}

// Warnings with equal keys tell the director the same thing. A warning isn't new just because its
// standby has become the evening's only show.
fn Warning.key(self) -> (Date, Name, Text) {
  (@date, @show, Warning { ..self, is_standby: false }.line())
}

pub fn all(book: Logbook) -> List<Warning> {
  book.pending_dates().flat_map(date => for_evening(book, date))
}

// Runs a command, and adds to its reply each warning about a printed evening that it makes new.
pub fn with_warnings<E>(
  edit book: Logbook,
  command: pure fn(edit Logbook) -> Text fails E,
) -> Text {
  known = Set.of(all(book).map(warning => warning.key()))
  reply = command(edit book)
  fresh = all(book).filter(warning => not known.has(warning.key()))
  reply + fresh.map(warning => warning.line()).join("")
}

spec fn has_its_songs(book: Logbook, bill: Bill) -> Bool {
  book.shows.get(bill.show) is some(show) and every song in bill.songs { show.songs.has(song) }
}

fn for_evening(book: Logbook, date: Date) -> List<Warning> {
  require book.printed.has(date)

  // A show has no warning just when it can go ahead as it was printed.
  spec lineup = book.printed[date]
  claim result.any(warning => not warning.is_standby)
    == not (book.first_stands(lineup, date) and has_its_songs(book, lineup.first()))
  claim result.any(warning => warning.is_standby)
    == (lineup.standby is some(bill)
      and not (book.can_play(bill.show, date) and has_its_songs(book, bill)))

  held = book.printed[date]
  var found = List<Warning>()
  obstacle = book.first_obstacle(held, date)
  if trouble_with(book, held.first(), obstacle, book.ready_standby(date)?.show) is some(trouble) {
    found.push(Warning { date, show: held.show, is_standby: false, trouble })
  }

  standby = held.standby else return found
  if trouble_with(book, standby, book.obstacle(standby.show, date), none) is some(trouble) {
    found.push(Warning { date, show: standby.show, is_standby: true, trouble })
  }

  found
}

// `instead` is the show that would take over from this one.
fn trouble_with(book: Logbook, bill: Bill, obstacle: Obstacle?, instead: Name?) -> Trouble? {
  if obstacle is some(why) { return :cannot_play(why, instead) }

  present = Set.of(book.shows[bill.show].songs)
  lost = bill.songs.filter(song => not present.has(song))
  if lost.is_empty() { none } else { :lost_songs(lost) }
}
