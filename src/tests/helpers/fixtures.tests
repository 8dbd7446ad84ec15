// Voyages that tests of several subjects start from.
import ./calendar { march }
import ./terminal { lounge }

// Two groups that overlap from the 3rd to the 7th, and three shows, two of which share a song.
// `seen` lists Broadway, Memory, Cabaret, Piano, Memory, Imagine and Magic, in that order.
pub fn set_sail() {
  lounge("show Broadway -s Memory -s Cabaret -p Ana -p Bo --max-sea 2.5")
  lounge("show Piano -s Memory -s Imagine -p Ana")
  lounge("show Magic -p Cy --max-sea 4")
  lounge("board Miami --people 1200 --on 2025-03-01 --until 2025-03-08")
  lounge("board Nassau --people 300 --on 2025-03-03 --until 2025-03-10")
  lounge("available 2025-03-01..2025-03-10 Ana Bo Cy")
  lounge("sea 2025-03-01..2025-03-10 1")
}

// Revue is the only show, and is printed for the 3rd.
pub fn print_revue() {
  lounge("show Revue -s Memory -s Cabaret -s Duet -p Ana -p Bo --max-sea 2.5")
  lounge("board Miami --people 1200 --on 2025-03-01 --until 2025-03-08")
  lounge("sea 2025-03-01..2025-03-07 1")
  lounge("available 2025-03-01..2025-03-07 Ana Bo")
  lounge("print 2025-03-03")
}

// The warning for `print_revue`'s evening, once Revue has lost two of its songs.
pub const lost_duet =
  "Revue was printed for 2025-03-03 with songs that it no longer has: Memory, Duet."

// Everyone has seen the three shows that have no limit. Each evening from the 2nd to the 4th has
// one fresh show, and no seas are entered.
pub fn see_every_standby() {
  for at, show in ["Revue", "Aerial", "Magic"] {
    lounge("show {show} -p {show}Cast --max-sea 2")
    lounge("available {march(2 + at)} {show}Cast")
  }

  for show in ["Quiz", "Piano", "Comedy"] { lounge("show {show}") }
  lounge("board Miami --people 9 --on 2025-03-01 --until 2025-03-05")
  lounge("played 2025-03-01 Quiz Piano Comedy")
}

// Prints Revue for the 3rd, with Piano as its standby and Quiz to spare, and returns the report.
pub fn print_with_standby() -> ignorable Text {
  lounge("show Revue -s Memory -s Duet -p Ana --max-sea 2.5")
  lounge("show Aerial -p Ana --max-sea 1.5")
  lounge("show Quiz -p Cy")
  lounge("show Piano -s Memory -s Imagine -p Bo")
  lounge("board Miami --people 1200 --on 2025-03-01 --until 2025-03-05")
  lounge("board Nassau --people 800 --on 2025-03-02 --until 2025-03-05")
  lounge("sea 2025-03-04 5")
  lounge("available 2025-03-03 Ana Bo Cy")
  lounge("available 2025-03-04 Bo")
  lounge("played 2025-03-01 Piano")
  lounge("played 2025-03-02 Quiz")
  lounge("print 2025-03-03..2025-03-04 --assume-sea 2.5")
}
