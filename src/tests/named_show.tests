// Naming an evening's show with --show.
import server/scenarios { CommandResult, read_file, run_command }
import /src/main { with_lounge }
import ./helpers/fixtures { lost_duet, print_revue, print_with_standby, see_every_standby }
import ./helpers/replies { expected_counts, lineups }
import ./helpers/terminal { expect_refusal, lounge }

// Miami has seen Revue, the 2nd is canceled, and everyone has left by the evening of the 6th.
fn near_farewell() {
  lounge("show Revue -s Memory -s Cabaret -p Ana --max-sea 2.5")
  lounge("show Piano -s Memory -s Imagine -p Bo")
  lounge("show 'Magic Hour' -p Cy")
  lounge("board Miami --people 1200 --on 2025-03-01 --until 2025-03-05")
  lounge("board Nassau --people 800 --on 2025-03-02 --until 2025-03-06")
  lounge("sea 2025-03-01..2025-03-07 1.5")
  lounge("available 2025-03-01..2025-03-07 Ana Bo Cy")
  lounge("played 2025-03-01 Revue")
  lounge("cancel 2025-03-02")
}

fn expect_both_refuse(arguments: Str, message: Str) {
  for command in ["plan", "print"] { expect_refusal("{command} {arguments}", message) }
}

test "plan lists the named show however many have seen it, and saves nothing" with scenarios {
  with_lounge(() => {
    near_farewell()
    saved = read_file("lounge.json")
    expect lounge("plan {each("2025-03-04", "2025-03-04..2025-03-04")} --show Revue") == """
      Evening         Aboard  Status  Program     Seen  Expected
      Tue 2025-03-04   2,000  draft   Revue      1,200     1,200
                                        Memory   1,200     1,200
                                        Cabaret  1,200     1,200
      """

    expect read_file("lounge.json") == saved
  })
}

test "a named show is printed like any other, and other evenings are planned around it"
    with scenarios {
  with_lounge(() => {
    near_farewell()
    expect lounge("print 2025-03-04 --show 'magic hour'") == """
      Evening         Aboard  Status   Program     Seen  Expected
      Tue 2025-03-04   2,000  printed  Magic Hour     0         0
      """

    expect lounge("plan 2025-03-03..2025-03-04") == """
      Evening         Aboard  Status   Program      Seen  Expected
      Mon 2025-03-03   2,000  draft    Piano           0         0
                                         Memory    1,200     1,200
                                         Imagine       0         0
      Tue 2025-03-04   2,000  printed  Magic Hour      0         0
      """

    expect lounge("print 2025-03-05 --show 'Magic Hour'") == """
      Evening         Aboard  Status   Program     Seen  Expected
      Wed 2025-03-05     800  printed  Magic Hour     0       800

      Printed but not recorded, so counted only as expected: 2025-03-04.
      """
  })
}

test "a farewell show that's printed a fortnight ahead isn't used up early" with scenarios {
  farewell = each("B", "H")
  with_lounge(() => {
    for show in "ABCDEFGHIJKLMNOPQRST".chars { lounge("show {show}") }
    lounge("board Miami --people 1000 --on 2025-03-01 --until 2025-03-16")
    lounge("print 2025-03-15 --show {farewell}")
    expect expected_counts("print 2025-03-01..2025-03-15") == List.filled(15, "0")
  })
}

test "a show that's printed for a group's return isn't used before it leaves" with scenarios {
  with_lounge(() => {
    lounge("show Farewell")
    lounge("show Jazz")
    lounge("board Miami --people 1000 --on 2025-03-01 --until 2025-03-02")
    lounge("rejoin Miami --on 2025-03-30 --until 2025-03-31")
    lounge("print 2025-03-30 --show Farewell")
    expect lounge("plan 2025-03-01") == """
      Evening         Aboard  Status  Program  Seen  Expected
      Sat 2025-03-01   1,000  draft   Jazz        0         0
      """
  })
}

test "a printed show isn't used early to cover for a performer who isn't entered yet"
    with scenarios {
  with_lounge(() => {
    for show in ["Farewell -p Ana", "Revue -p Ana", "Piano"] { lounge("show {show}") }
    lounge("board Early --people 1000 --on 2025-02-28 --until 2025-03-02")
    lounge("board Miami --people 900 --on 2025-03-01 --until 2025-03-04")
    lounge("played 2025-02-28 Revue")
    lounge("available 2025-03-01 Ana")
    lounge("available 2025-03-03 Ana")
    lounge("print 2025-03-03 --show Farewell")
    expect lineups("plan 2025-03-01") == "draft Piano"
  })
}

test "a named show has to be in the repertoire, for an open evening with an audience"
    with scenarios {
  with_lounge(() => {
    near_farewell()
    expect_both_refuse("2025-03-03 --show Reveu", "there's no show called Reveu")
    expect_both_refuse("2025-03-01 --show Revue", "2025-03-01 is already recorded as played")
    expect_both_refuse("2025-03-02 --show Piano", "2025-03-02 is already recorded as canceled")
    expect_both_refuse("2025-03-06 --show Piano", "nobody is aboard on 2025-03-06")

    lounge("print 2025-03-05 --show Piano")
    lounge("leave Nassau 2025-03-05")
    expect_both_refuse("2025-03-05 --show Piano", "nobody is aboard on 2025-03-05")
    lounge("retire Revue")
    expect_both_refuse("2025-03-03 --show revue", "there's no show called Revue")
  })
}

test "a named show needs its performers and its seas, whatever is assumed" with scenarios {
  (entry, reason) = each(
    ("unavailable 2025-03-04 Ana", "Ana isn't available"),
    ("sea 2025-03-04 2.51", "seas of 2.51 m are over its limit of 2.5 m"),
  )

  with_lounge(() => {
    near_farewell()
    lounge(entry)
    expect_both_refuse(
      "2025-03-04 --show Revue{each("", " --assume-sea 1")}",
      "Revue can't play on 2025-03-04: {reason}",
    )
  })
}

test "a named show with a limit needs an assumed sea and a standby past the forecast"
    with scenarios {
  with_lounge(() => {
    see_every_standby()
    revue = "2025-03-02 --show Revue"
    unentered = "Revue can't play on 2025-03-02: the seas haven't been entered"
    expect_both_refuse(revue, unentered)
    expect_both_refuse(
      "{revue} --assume-sea 2.01",
      "{unentered}, and assumed seas of 2.01 m are over its limit of 2 m",
    )

    expect lineups("plan 2025-03-02 --show Piano --assume-sea 2") == "draft Piano"
    expect lineups("plan {revue} --assume-sea 2") == "draft Revue, standby Quiz"
    expect lineups("print {revue} --assume-sea 2") == "printed Revue, standby Quiz"
    expect lineups("print 2025-03-03 --show Aerial --assume-sea 2")
      == "printed Aerial, standby Piano"

    for show in ["Quiz", "Piano", "Comedy"] { lounge("retire {show}") }
    expect_both_refuse(
      "2025-03-04 --show Magic --assume-sea 2",
      "Magic can't play on 2025-03-04: the seas haven't been entered, and no show can be its standby",
    )
  })
}

test "a named show replaces a printed one only once that can't play" with scenarios {
  with_lounge(() => {
    near_farewell()
    lounge("print 2025-03-04 --show Revue")
    expect_both_refuse(
      "2025-03-04 --show Piano",
      "2025-03-04 is already printed with Revue, which can still play",
    )

    lounge("unavailable 2025-03-04 Ana")
    expect lounge("print 2025-03-04 --show Piano") == """
      Evening         Aboard  Status   Program     Seen  Expected
      Tue 2025-03-04   2,000  printed  Piano          0         0
                                         Memory   1,200     1,200
                                         Imagine      0         0

      Revue was printed for 2025-03-04, but can't play: Ana isn't available.
      """

    lounge("available 2025-03-04 Ana")
    expect lineups("plan 2025-03-04") == "printed Piano"
  })
}

test "naming the show that's already printed leaves it with its printed songs" with scenarios {
  with_lounge(() => {
    print_revue()
    lounge("show Revue --replace -s Imagine -s Cabaret")
    saved = read_file("lounge.json")
    report = lounge("{each("plan", "print")} 2025-03-03 --show Revue")
    expect read_file("lounge.json") == saved
    expect report == lounge("plan 2025-03-03") and report.ends_with(lost_duet)
  })
}

test "naming a show overrides neither a first choice nor a standby that can play" with scenarios {
  with_lounge(() => {
    print_with_standby()
    expect lineups("print 2025-03-03 --show Revue") == "printed Revue, standby Piano"
    expect_both_refuse(
      "2025-03-03 --show {each("Piano", "Aerial")}",
      "2025-03-03 is already printed with Revue, which can still play",
    )

    lounge("unavailable 2025-03-03 Ana")
    expect_both_refuse(
      "2025-03-03 --show Revue",
      "Revue can't play on 2025-03-03: Ana isn't available",
    )
    expect_both_refuse(
      "2025-03-03 --show Quiz",
      "2025-03-03 is already printed with Piano, which can still play",
    )

    expect lineups("print 2025-03-03 --show Piano") == "printed Piano"
  })
}

test "--show with a range is a wrong command line, even with no logbook" with scenarios {
  with_lounge(() => {
    if each(false, true) { near_farewell() }
    saved = read_file("lounge.json")
    expect run_command("{each("plan", "print")} 2025-03-03..2025-03-04 --show Piano")
      == CommandResult { exit_code: 2, stderr: "lounge: --show is for one evening (see --help)\n" }
    expect read_file("lounge.json") == saved
  })
}
