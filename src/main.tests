// These tests run the real main on a simulated machine.
import server/scenarios {
  CommandResult, check_all_or_nothing, check_concurrent, read_file, run_command, write_file,
}
import ./tests/helpers/fixtures {
  lost_duet, print_revue, print_with_standby, see_every_standby, set_sail,
}
import ./tests/helpers/model { Act, Model, Step }
import ./tests/helpers/replies { expected_counts, lineups, seen_counts }
import ./tests/helpers/terminal { expect_refusal, lounge, play }

// Runs a scene on a simulated machine, where each command that it types runs the real main.
pub fn with_lounge(scene: fn()) { scenarios.run(main, autostart: false, scene) }

test "a printed evening holds when it becomes a repeat, or its show gets new songs" with scenarios {
  with_lounge(() => {
    set_sail()
    lounge("print 2025-03-03")
    lounge("played 2025-03-02 Broadway")
    lounge("show Broadway --replace -s Tomorrow")
    expect lounge("{each("plan", "print")} 2025-03-03") == """
      Evening         Aboard  Status   Program     Seen  Expected
      Mon 2025-03-03   1,500  printed  Broadway   1,200     1,200
                                         Memory   1,200     1,200
                                         Cabaret  1,200     1,200

      Broadway was printed for 2025-03-03 with songs that it no longer has: Memory, Cabaret.
      """

    expect lounge("played 2025-03-03 Broadway") == "2025-03-03: played Broadway (Memory, Cabaret)"
  })
}

test "a printed evening that becomes impossible is reported at once, and replaced" with scenarios {
  (entry, reason) = each(
    ("sea 2025-03-03 3", "seas of 3 m are over its limit of 2.5 m"),
    ("unavailable 2025-03-03 Bo", "Bo isn't available"),
    ("show Broadway --replace -p Di", "Di isn't available"),
    ("retire Broadway", "it's out of the repertoire"),
  )

  with_lounge(() => {
    set_sail()
    lounge("retire Piano")
    lounge("print 2025-03-03..2025-03-04")
    warning = "Broadway was printed for 2025-03-03, but can't play: {reason}."
    expect lounge(entry).ends_with(warning)
    expect lounge("print 2025-03-03..2025-03-04") == """
      Evening         Aboard  Status   Program  Seen  Expected
      Mon 2025-03-03   1,500  printed  Magic       0         0
      Tue 2025-03-04   1,500  printed  Magic       0     1,500

      {warning}
      """

    lounge("sea 2025-03-03 1")
    expect not lounge("plan 2025-03-03").contains("Broadway")
  })
}

test "forget warns at once of a printed evening that it brings back impossible" with scenarios {
  with_lounge(() => {
    print_revue()
    lounge("cancel 2025-03-03")
    expect lounge("sea 2025-03-03 5") == "Seas on 2025-03-03: 5 m"
    expect lounge("forget 2025-03-03") == """
      2025-03-03 is no longer recorded as: canceled
      Revue was printed for 2025-03-03, but can't play: seas of 5 m are over its limit of 2.5 m.
      """
  })
}

test "a printed evening keeps the songs that its show has lost, with a warning" with scenarios {
  with_lounge(() => {
    print_revue()
    lounge("played 2025-03-01 Revue")
    expect lounge("show Revue --replace -s Imagine -s Cabaret -p Ana --max-sea 2.5") == """
      Revue (seas up to 2.5 m)
        Performers: Ana
        Songs: Imagine, Cabaret
      {lost_duet}
      """

    // An entry doesn't repeat a warning.
    expect lounge("played 2025-03-01 Revue --skip Cabaret") == """
      2025-03-01: played Revue (Memory, Duet)
      This replaces: played Revue (Memory, Cabaret, Duet)
      """

    expect lounge("{each("plan", "print")} 2025-03-03") == """
      Evening         Aboard  Status   Program     Seen  Expected
      Mon 2025-03-03   1,200  printed  Revue      1,200     1,200
                                         Memory   1,200     1,200
                                         Cabaret      0         0
                                         Duet     1,200     1,200

      {lost_duet}
      """
  })
}

test "lost songs are reported while their evening can play, in date order with those that can't"
    with scenarios {
  with_lounge(() => {
    print_revue()
    lounge("print 2025-03-02..2025-03-04")
    lounge("sea 2025-03-02..2025-03-04 2")
    lounge("sea 2025-03-03 1")
    too_rough = "but can't play: seas of 2 m are over its limit of 1 m."
    expect lounge("show Revue --replace -s CABARET --max-sea 1").lines()[3..] == [
      "Revue was printed for 2025-03-02, {too_rough}",
      lost_duet,
      "Revue was printed for 2025-03-04, {too_rough}",
    ]

    lounge("sea 2025-03-03 2")
    expect lounge("sea 2025-03-03 1") == "Seas on 2025-03-03: 1 m\n{lost_duet}"
    lounge("cancel 2025-03-03")
    expect not lounge("plan 2025-03-03").contains(lost_duet)
    expect lounge("forget 2025-03-03").ends_with(lost_duet)
  })
}

test "a printed show comes back if the seas ease before its evening is printed again"
    with scenarios {
  with_lounge(() => {
    set_sail()
    printed = lounge("print 2025-03-03")
    lounge("sea 2025-03-03 9")
    expect lounge("plan 2025-03-03").contains("draft   Piano")
    lounge("sea 2025-03-03 2.5")
    expect lounge("plan 2025-03-03") == printed
  })
}

test "printing over a recorded evening keeps its printed show, which comes back after forget"
    with scenarios {
  with_lounge(() => {
    set_sail()
    printed = lounge("print 2025-03-03")
    lounge("sea 2025-03-03 9")
    lounge(each("cancel 2025-03-03", "played 2025-03-03 Piano"))
    lounge("print 2025-03-03")
    lounge("forget 2025-03-03")
    lounge("sea 2025-03-03 1")
    expect lounge("plan 2025-03-03") == printed
  })
}

test "a plan avoids the shows that are printed before it and after it" with scenarios {
  with_lounge(() => {
    for show in ["Comedy", "Magic", "Quiz"] { lounge("show {show}") }
    lounge("board Miami --people 9 --on 2025-03-01 --until 2025-03-04")
    expect lounge("print 2025-03-03").contains("Comedy")
    expect lounge("print 2025-03-01").contains("Magic")
    expect lounge("plan 2025-03-02") == """
      Evening         Aboard  Status  Program  Seen  Expected
      Sun 2025-03-02       9  draft   Quiz        0         0

      Printed but not recorded, so counted only as expected: 2025-03-01.
      """

    lounge("cancel 2025-03-01")
    expect lounge("plan 2025-03-02").ends_with("Magic       0         0")
  })
}

test "assumed seas allow a show with a limit, but only with a standby" with scenarios {
  with_lounge(() => {
    lounge("show Revue -s Duet -p Ana --max-sea 2.5")
    lounge("show Aerial -p Dee --max-sea 1.5")
    lounge("show Magic -p Eve --max-sea 4")
    lounge("show Quiz -p Cy")
    lounge("show Piano -s Imagine -p Bo")
    lounge("board Miami --people 1200 --on 2025-03-01 --until 2025-03-06")
    lounge("sea 2025-03-05 3")
    lounge("available 2025-03-02 Ana Bo Cy")
    lounge("available 2025-03-03 Dee Bo Cy")
    lounge("available 2025-03-04..2025-03-05 Eve")
    lounge("played 2025-03-01 Quiz Piano")
    expect lounge("plan 2025-03-02..2025-03-05 --assume-sea 1.5") == """
      Evening         Aboard  Status            Program     Seen  Expected
      Sun 2025-03-02   1,200  draft             Revue          0         0
                                                  Duet         0         0
                              standby           Quiz       1,200     1,200
      Mon 2025-03-03   1,200  draft             Aerial         0         0
                              standby           Piano      1,200     1,200
                                                  Imagine  1,200     1,200
      Tue 2025-03-04   1,200  nothing can play
      Wed 2025-03-05   1,200  draft             Magic          0         0
      """

    expect not lounge("plan 2025-03-03 --assume-sea 1.51").contains("Aerial")
    expect not lounge("plan 2025-03-02..2025-03-05").contains("standby")

    // Entered seas count, whatever is assumed.
    lounge("sea 2025-03-03 2")
    expect not lounge("plan 2025-03-03 --assume-sea 1.5").contains("Aerial")
    lounge("sea 2025-03-03 1")
    expect lounge("plan 2025-03-03 --assume-sea 9").ends_with("draft   Aerial      0         0")
  })
}

test "standbys that tie take turns, but one with a lower Expected goes first" with scenarios {
  with_lounge(() => {
    see_every_standby()
    expect lineups("plan 2025-03-02..2025-03-04 --assume-sea 2")
      == "draft Revue, standby Quiz, draft Aerial, standby Piano, draft Magic, standby Quiz"

    // Nassau knows Comedy's song but not the show, and a standby goes by its show's count alone.
    lounge("show Comedy --replace -s Encore")
    lounge("board Nassau --people 5 --on 2025-02-28 --until 2025-03-01")
    lounge("rejoin Nassau --on 2025-03-02 --until 2025-03-05")
    lounge("played 2025-02-28 Quiz Piano --add Encore")
    expect lineups("plan 2025-03-02..2025-03-04 --assume-sea 2")
      == "draft Revue, standby Comedy, draft Aerial, standby Comedy, draft Magic, standby Comedy"
  })
}

test "a storm brings no repeats while there were fresh standbys to spare" with scenarios {
  with_lounge(() => {
    for show in ["L1", "L2", "L3"] { lounge("show {show} --max-sea 2") }
    for show in "ABCDEFGH".chars { lounge("show {show}") }
    lounge("board Miami --people 1000 --on 2025-03-01 --until 2025-03-08")
    lounge("print 2025-03-01..2025-03-07 --assume-sea 1")
    lounge("sea 2025-03-01..2025-03-02 4")
    expect lineups("plan 2025-03-01..2025-03-07").replace("printed ", "")
      == "E, F, A, B, C, D, L1, standby E"
  })
}

test "a standby is the one that the fewest of its own audience are due to see later"
    with scenarios {
  with_lounge(() => {
    lounge("show Aerial --max-sea 2")
    lounge("show Quiz")
    lounge("show Jazz")
    lounge("board Miami --people 1000 --on 2025-03-01 --until 2025-03-03")
    lounge("board Nassau --people 200 --on 2025-03-01 --until 2025-03-05")
    lounge("board Tampa --people 3000 --on 2025-03-03 --until 2025-03-05")
    lounge("print 2025-03-02 --show Quiz")
    lounge("print 2025-03-04 --show Jazz")
    expect lounge("print 2025-03-01 --show Aerial --assume-sea 1") == """
      Evening         Aboard  Status   Program  Seen  Expected
      Sat 2025-03-01   1,200  printed  Aerial      0         0
                              standby  Jazz        0         0
      """
  })
}

test "a standby that was printed earlier counts as the previous evening's" with scenarios {
  with_lounge(() => {
    see_every_standby()
    expect lineups("print 2025-03-02 --assume-sea 2") == "printed Revue, standby Quiz"
    expect lineups("print 2025-03-03 --assume-sea 2") == "printed Aerial, standby Piano"
    lounge("played 2025-03-02 Revue")
    lounge("retire Piano")
    expect lineups("plan 2025-03-03") == "printed Aerial, standby Comedy"
  })
}

test "a first choice and its standby are held, and the standby isn't expected" with scenarios {
  with_lounge(() => {
    printed = print_with_standby()
    expect printed == """
      Evening         Aboard  Status   Program     Seen  Expected
      Mon 2025-03-03   2,000  printed  Revue          0         0
                                         Memory   1,200     1,200
                                         Duet         0         0
                              standby  Piano      1,200     1,200
                                         Memory   1,200     1,200
                                         Imagine  1,200     1,200
      Tue 2025-03-04   2,000  printed  Piano      1,200     1,200
                                         Memory   1,200     2,000
                                         Imagine  1,200     1,200
      """

    expect lounge("possible 2025-03-03")
      .starts_with("Seas on 2025-03-03: unknown\nRevue   can't play: the seas haven't been entered")

    // Neither a fresher standby nor calm seas change it.
    lounge("show Comedy")
    again = "{each("plan", "print")} 2025-03-03..2025-03-04{each("", " --assume-sea 9")}"
    expect lounge(again) == printed
    lounge("sea 2025-03-03 0")
    expect lounge(again) == printed
  })
}

test "a standby takes over from a first choice, which can come back until it's printed again"
    with scenarios {
  (entry, undo) = each(
    ("sea 2025-03-03 2.51", "sea 2025-03-03 2.5"),
    ("unavailable 2025-03-03 Ana", "available 2025-03-03 Ana"),
    ("retire Revue", "show Revue -s Memory -s Duet --max-sea 1"),
  )

  with_lounge(() => {
    print_with_standby()
    lounge("show Comedy")
    lounge(entry)
    expect lineups("plan 2025-03-03 --assume-sea 1") == "printed Piano"
    expect lounge("plan 2025-03-04").contains("printed  Piano      1,200     2,000")
    lounge(undo)
    expect lineups("plan 2025-03-03") == "printed Revue, standby Piano"

    lounge(entry)
    expect lineups("print 2025-03-03") == "printed Piano"
    expect not lounge("plan 2025-03-03").contains("Revue")
    lounge(undo)
    expect lineups("plan 2025-03-03") == "printed Piano"
  })
}

test "an evening is filled afresh if neither of its shows can play" with scenarios {
  with_lounge(() => {
    print_with_standby()
    lounge("show Magic --max-sea 3")
    lounge("unavailable 2025-03-03 Ana Bo")
    expect lineups("plan 2025-03-03") == "draft Quiz"
    expect lineups("print 2025-03-03 --assume-sea 3") == "printed Magic, standby Quiz"
    lounge("available 2025-03-03 Ana Bo")
    expect lineups("plan 2025-03-03") == "printed Magic, standby Quiz"
  })
}

test "a lost standby is replaced if there's another, and otherwise can come back" with scenarios {
  with_lounge(() => {
    print_with_standby()
    lounge("unavailable 2025-03-03 Bo Cy")
    expect lineups("print 2025-03-03") == "printed Revue"
    lounge("available 2025-03-03 Cy")
    expect lineups("plan 2025-03-03") == "printed Revue, standby Quiz"
    lounge("available 2025-03-03 Bo")
    expect lineups("plan 2025-03-03") == "printed Revue, standby Piano"

    // With a limit, Piano can't play in unentered seas. Without one, Revue isn't its own standby.
    lounge("show Piano --replace --max-sea 9")
    lounge("show Revue --replace --any-sea")
    expect lineups("print 2025-03-03") == "printed Revue, standby Quiz"
    lounge("show Piano --replace --any-sea")
    expect lineups("plan 2025-03-03") == "printed Revue, standby Quiz"
  })
}

const too_rough_for_revue =
  "Revue was printed for 2025-03-03, but can't play: seas of 3 m are over its limit of 2.5 m."

const no_bo = "Piano was printed as the standby for 2025-03-03, but can't play: Bo isn't available."

test "a takeover and a lost standby are reported at once, and under each plan" with scenarios {
  with_lounge(() => {
    print_with_standby()
    takeover = "{too_rough_for_revue} Piano plays instead."
    expect lounge("sea 2025-03-03 3") == "Seas on 2025-03-03: 3 m\n{takeover}"
    expect lounge("plan 2025-03-03..2025-03-04") == """
      Evening         Aboard  Status   Program     Seen  Expected
      Mon 2025-03-03   2,000  printed  Piano      1,200     1,200
                                         Memory   1,200     1,200
                                         Imagine  1,200     1,200
      Tue 2025-03-04   2,000  printed  Piano      1,200     2,000
                                         Memory   1,200     2,000
                                         Imagine  1,200     2,000

      {takeover}
      """

    expect lounge("sea 2025-03-03 2.5") == "Seas on 2025-03-03: 2.5 m"
    expect lounge("unavailable 2025-03-03 Bo") == "Unavailable on 2025-03-03: Bo\n{no_bo}"
    expect lounge("print 2025-03-03") == """
      Evening         Aboard  Status   Program    Seen  Expected
      Mon 2025-03-03   2,000  printed  Revue         0         0
                                         Memory  1,200     1,200
                                         Duet        0         0
                              standby  Quiz      2,000     2,000

      {no_bo}
      """

    expect not lounge("plan 2025-03-03").contains("Piano")
  })
}

test "losing a standby that has taken over takes back that it plays instead" with scenarios {
  with_lounge(() => {
    print_with_standby()
    lounge("sea 2025-03-03 3")
    expect lounge("unavailable 2025-03-03 Bo").lines()[1..] == [too_rough_for_revue, no_bo]
  })
}

test "a standby's lost songs are reported once, even as it becomes the only show" with scenarios {
  with_lounge(() => {
    print_with_standby()
    lounge("cancel 2025-03-04")
    lost = "for 2025-03-03 with songs that it no longer has: Imagine."
    as_standby = "Piano was printed as the standby {lost}"
    expect lounge("show Piano --replace -s Memory -p Bo").lines()[3..] == [as_standby]
    lounge("sea 2025-03-03 3")
    expect lounge("print 2025-03-03").cut_text("\n\n").1
      == "{too_rough_for_revue} Piano plays instead.\n{as_standby}"
    expect lounge("plan 2025-03-03").cut_text("\n\n").1 == "Piano was printed {lost}"
  })
}

test "played takes either show's printed songs, whatever has become of it" with scenarios {
  change = each("show Piano --replace -s Misty", "retire Piano")
  with_lounge(() => {
    lounge("show Revue -s Duet --max-sea 2")
    lounge("show Piano -s Memory -s Imagine")
    lounge("board Miami --people 9 --on 2025-03-01 --until 2025-03-02")
    expect lineups("print 2025-03-01 --assume-sea 2") == "printed Revue, standby Piano"
    lounge(change)
    lounge("retire Revue")
    expect play("PIANO --skip IMAGINE") == "Piano (Memory)"
    expect play("Piano Revue") == "Piano, Revue (Memory, Imagine, Duet)"
  })
}

test "a standby is unseen until it's recorded, and forget brings both shows back" with scenarios {
  with_lounge(() => {
    printed = print_with_standby()
    unseen = lounge("seen 2025-03-04")
    lounge("sea 2025-03-03 3")
    expect lounge("seen 2025-03-04") == unseen
    lounge("played 2025-03-03 Piano")
    expect lounge("seen 2025-03-04").contains("Imagine     2,000  Miami, Nassau")
    expect lineups("print 2025-03-03") == "played Piano"
    lounge("sea 2025-03-03 1")
    lounge("forget 2025-03-03")
    expect lounge("plan 2025-03-03..2025-03-04") == printed
  })
}

// Miami has seen Revue, the 2nd is canceled, and everyone has left by the evening of the 6th.
fn near_farewell() {
  lounge("show Revue -s Memory -s Cabaret -p Ana --max-sea 2.5")
  lounge("show Piano -s Memory -s Imagine -p Bo")
  lounge("show 'Magic Hour' -p Cy")
  lounge("board Miami --people 1200 --on 2025-03-01 --until 2025-03-05")
  lounge("board Nassau --people 800 --on 2025-03-02 --until 2025-03-06")
  lounge("sea 2025-03-01..2025-03-07 1.5")
  lounge("available 2025-03-01..2025-03-07 Ana Bo Cy")
  lounge("played 2025-03-01 Revue")
  lounge("cancel 2025-03-02")
}

test "plan lists the named show however many have seen it, and saves nothing" with scenarios {
  with_lounge(() => {
    near_farewell()
    saved = read_file("lounge.json")
    expect lounge("plan {each("2025-03-04", "2025-03-04..2025-03-04")} --show Revue") == """
      Evening         Aboard  Status  Program     Seen  Expected
      Tue 2025-03-04   2,000  draft   Revue      1,200     1,200
                                        Memory   1,200     1,200
                                        Cabaret  1,200     1,200
      """

    expect read_file("lounge.json") == saved
  })
}

test "a named show is printed like any other, and other evenings are planned around it"
    with scenarios {
  with_lounge(() => {
    near_farewell()
    expect lounge("print 2025-03-04 --show 'magic hour'") == """
      Evening         Aboard  Status   Program     Seen  Expected
      Tue 2025-03-04   2,000  printed  Magic Hour     0         0
      """

    expect lounge("plan 2025-03-03..2025-03-04") == """
      Evening         Aboard  Status   Program      Seen  Expected
      Mon 2025-03-03   2,000  draft    Piano           0         0
                                         Memory    1,200     1,200
                                         Imagine       0         0
      Tue 2025-03-04   2,000  printed  Magic Hour      0         0
      """

    expect lounge("print 2025-03-05 --show 'Magic Hour'") == """
      Evening         Aboard  Status   Program     Seen  Expected
      Wed 2025-03-05     800  printed  Magic Hour     0       800

      Printed but not recorded, so counted only as expected: 2025-03-04.
      """
  })
}

test "a farewell show that's printed a fortnight ahead isn't used up early" with scenarios {
  farewell = each("B", "H")
  with_lounge(() => {
    for show in "ABCDEFGHIJKLMNOPQRST".chars { lounge("show {show}") }
    lounge("board Miami --people 1000 --on 2025-03-01 --until 2025-03-16")
    lounge("print 2025-03-15 --show {farewell}")
    expect expected_counts("print 2025-03-01..2025-03-15") == List.filled(15, "0")
  })
}

test "a show that's printed for a group's return isn't used before it leaves" with scenarios {
  with_lounge(() => {
    lounge("show Farewell")
    lounge("show Jazz")
    lounge("board Miami --people 1000 --on 2025-03-01 --until 2025-03-02")
    lounge("rejoin Miami --on 2025-03-30 --until 2025-03-31")
    lounge("print 2025-03-30 --show Farewell")
    expect lounge("plan 2025-03-01") == """
      Evening         Aboard  Status  Program  Seen  Expected
      Sat 2025-03-01   1,000  draft   Jazz        0         0
      """
  })
}

test "a printed show isn't used early to cover for a performer who isn't entered yet"
    with scenarios {
  with_lounge(() => {
    for show in ["Farewell -p Ana", "Revue -p Ana", "Piano"] { lounge("show {show}") }
    lounge("board Early --people 1000 --on 2025-02-28 --until 2025-03-02")
    lounge("board Miami --people 900 --on 2025-03-01 --until 2025-03-04")
    lounge("played 2025-02-28 Revue")
    lounge("available 2025-03-01 Ana")
    lounge("available 2025-03-03 Ana")
    lounge("print 2025-03-03 --show Farewell")
    expect lineups("plan 2025-03-01") == "draft Piano"
  })
}

fn expect_both_refuse(arguments: Str, message: Str) {
  for command in ["plan", "print"] { expect_refusal("{command} {arguments}", message) }
}

test "a named show has to be in the repertoire, for an open evening with an audience"
    with scenarios {
  with_lounge(() => {
    near_farewell()
    expect_both_refuse("2025-03-03 --show Reveu", "there's no show called Reveu")
    expect_both_refuse("2025-03-01 --show Revue", "2025-03-01 is already recorded as played")
    expect_both_refuse("2025-03-02 --show Piano", "2025-03-02 is already recorded as canceled")
    expect_both_refuse("2025-03-06 --show Piano", "nobody is aboard on 2025-03-06")

    lounge("print 2025-03-05 --show Piano")
    lounge("leave Nassau 2025-03-05")
    expect_both_refuse("2025-03-05 --show Piano", "nobody is aboard on 2025-03-05")
    lounge("retire Revue")
    expect_both_refuse("2025-03-03 --show revue", "there's no show called Revue")
  })
}

test "a named show needs its performers and its seas, whatever is assumed" with scenarios {
  (entry, reason) = each(
    ("unavailable 2025-03-04 Ana", "Ana isn't available"),
    ("sea 2025-03-04 2.51", "seas of 2.51 m are over its limit of 2.5 m"),
  )

  with_lounge(() => {
    near_farewell()
    lounge(entry)
    expect_both_refuse(
      "2025-03-04 --show Revue{each("", " --assume-sea 1")}",
      "Revue can't play on 2025-03-04: {reason}",
    )
  })
}

test "a named show with a limit needs an assumed sea and a standby past the forecast"
    with scenarios {
  with_lounge(() => {
    see_every_standby()
    revue = "2025-03-02 --show Revue"
    unentered = "Revue can't play on 2025-03-02: the seas haven't been entered"
    expect_both_refuse(revue, unentered)
    expect_both_refuse(
      "{revue} --assume-sea 2.01",
      "{unentered}, and assumed seas of 2.01 m are over its limit of 2 m",
    )

    expect lineups("plan 2025-03-02 --show Piano --assume-sea 2") == "draft Piano"
    expect lineups("plan {revue} --assume-sea 2") == "draft Revue, standby Quiz"
    expect lineups("print {revue} --assume-sea 2") == "printed Revue, standby Quiz"
    expect lineups("print 2025-03-03 --show Aerial --assume-sea 2")
      == "printed Aerial, standby Piano"

    for show in ["Quiz", "Piano", "Comedy"] { lounge("retire {show}") }
    expect_both_refuse(
      "2025-03-04 --show Magic --assume-sea 2",
      "Magic can't play on 2025-03-04: the seas haven't been entered, and no show can be its standby",
    )
  })
}

test "a named show replaces a printed one only once that can't play" with scenarios {
  with_lounge(() => {
    near_farewell()
    lounge("print 2025-03-04 --show Revue")
    expect_both_refuse(
      "2025-03-04 --show Piano",
      "2025-03-04 is already printed with Revue, which can still play",
    )

    lounge("unavailable 2025-03-04 Ana")
    expect lounge("print 2025-03-04 --show Piano") == """
      Evening         Aboard  Status   Program     Seen  Expected
      Tue 2025-03-04   2,000  printed  Piano          0         0
                                         Memory   1,200     1,200
                                         Imagine      0         0

      Revue was printed for 2025-03-04, but can't play: Ana isn't available.
      """

    lounge("available 2025-03-04 Ana")
    expect lineups("plan 2025-03-04") == "printed Piano"
  })
}

test "naming the show that's already printed leaves it with its printed songs" with scenarios {
  with_lounge(() => {
    print_revue()
    lounge("show Revue --replace -s Imagine -s Cabaret")
    saved = read_file("lounge.json")
    report = lounge("{each("plan", "print")} 2025-03-03 --show Revue")
    expect read_file("lounge.json") == saved
    expect report == lounge("plan 2025-03-03") and report.ends_with(lost_duet)
  })
}

test "naming a show overrides neither a first choice nor a standby that can play" with scenarios {
  with_lounge(() => {
    print_with_standby()
    expect lineups("print 2025-03-03 --show Revue") == "printed Revue, standby Piano"
    expect_both_refuse(
      "2025-03-03 --show {each("Piano", "Aerial")}",
      "2025-03-03 is already printed with Revue, which can still play",
    )

    lounge("unavailable 2025-03-03 Ana")
    expect_both_refuse(
      "2025-03-03 --show Revue",
      "Revue can't play on 2025-03-03: Ana isn't available",
    )
    expect_both_refuse(
      "2025-03-03 --show Quiz",
      "2025-03-03 is already printed with Piano, which can still play",
    )

    expect lineups("print 2025-03-03 --show Piano") == "printed Piano"
  })
}

test "--show with a range is a wrong command line, even with no logbook" with scenarios {
  with_lounge(() => {
    if each(false, true) { near_farewell() }
    saved = read_file("lounge.json")
    expect run_command("{each("plan", "print")} 2025-03-03..2025-03-04 --show Piano")
      == CommandResult { exit_code: 2, stderr: "lounge: --show is for one evening (see --help)\n" }
    expect read_file("lounge.json") == saved
  })
}

test "a value that makes no sense is rejected before anything is saved" with scenarios {
  with_lounge(() => {
    for arguments in [
      "show ' '",
      "show Piano --max-sea -1",
      "sea 2025-03-01 -0.5",
      "sea 2025-03-01 2.501",
      "sea 2025-03-02..2025-03-01 1",
      "available 2025-03-01",
      "print 2025-03-02 --assume-sea rough",
      "plan 2025-03-02 --assume-sea -1",
      "plan 2025-03-02 --assume-sea 2.501",
      "print 2025-03-02 --show ' '",
      "board Miami --people 0 --on 2025-03-01 --until 2025-03-08",
      "board Miami --people 1000001 --on 2025-03-01 --until 2025-03-08",
      "board Miami --people 9223372036854775807 --on 2025-03-01 --until 2025-03-08",
      "board Miami --people 9 --on 2025-03-01 --until 2025-03-01",
      "board Miami --people 9 --on 2025-02-30 --until 2025-03-08",
    ] {
      expect run_command(arguments).exit_code == 2
    }

    expect read_file("lounge.json") is none
  })
}

test "each logbook stands alone, and a missing one isn't read as empty" with scenarios {
  with_lounge(() => {
    lounge("--logbook aft.json show Piano")
    expect lounge("--logbook aft.json shows") == "Piano (any sea)"
    expect run_command("shows") == CommandResult {
      exit_code: 3,
      stderr: "lounge: can't use the logbook: \"lounge.json\": no such file or folder\n",
    }
  })
}

test "an entry that's made in the wrong folder is refused" with scenarios {
  entry = each(
    "sea 2025-03-02 5",
    "available 2025-03-02 Ana",
    "unavailable 2025-03-02 Ana",
    "retire Piano",
    "leave Miami 2025-03-02",
    "rejoin Miami --on 2025-03-02 --until 2025-03-03",
    "split Miami Overland --people 1",
    "remove-group Miami",
    "played 2025-03-02 Piano",
    "cancel 2025-03-02",
    "forget 2025-03-02",
    "print 2025-03-02",
  )

  with_lounge(() => {
    expect run_command(entry) == CommandResult {
      exit_code: 3,
      stderr: "lounge: can't use the logbook: \"lounge.json\": no such file or folder\n",
    }

    expect read_file("lounge.json") is none
  })
}

test "show and board say so when they start a logbook" with scenarios {
  (entry, reply) = each(
    ("show Piano", "Piano (any sea)"),
    (
      "board Miami --people 9 --on 2025-03-01 --until 2025-03-08",
      "Miami  9  boards 2025-03-01, leaves 2025-03-08",
    ),
  )

  with_lounge(() => {
    expect_refusal("show Piano --replace", "there's no show called Piano")
    expect lounge(entry) == "Started a new logbook.\n{reply}"

    // An empty logbook has still been started.
    write_file("aft.json", `{}`)
    expect lounge("--logbook aft.json {entry}") == reply
  })
}

test "a logbook from before records kept their first songs has the same counts" with scenarios {
  with_lounge(() => {
    write_file(
      "lounge.json",
      `{"shows":{"Rock":{"songs":["Don't","Don’t"],"performers":[]}},`
        + `"groups":{"Miami":{"people":9,"stays":[{"boards":"2025-03-01","leaves":"2025-03-08"}]}},`
        + `"conditions":{"seas":[],"performers":[]},"printed":{},`
        + `"history":{"2025-03-01":{"played":{"shows":["Rock"],"songs":["Don’t"]}}}}`,
    )

    expect seen_counts("2025-03-02") == "9 0 9"
    lounge("sea 2025-03-02 1")  // This saves it in today's form.
    expect seen_counts("2025-03-02") == "9 0 9"
  })
}

// Three evenings have played, and the 6th is printed. Ana and Cy are away on the 4th, the 5th is
// rough, and Di is never entered.
const mid_voyage = `{"shows":{`
  + `"Revue":{"songs":["Memory","Cabaret"],"performers":["Ana"],"max_sea":2.5},`
  + `"Piano":{"songs":["Memory","Imagine"],"performers":["Bo"]},`
  + `"Aerial":{"songs":[],"performers":["Cy"],"max_sea":1.5},`
  + `"Magic":{"songs":[],"performers":["Di"]}},`
  + `"groups":{`
  + `"Miami":{"people":1200,"stays":[{"boards":"2025-03-01","leaves":"2025-03-08"}]},`
  + `"Nassau":{"people":300,"stays":[{"boards":"2025-03-03","leaves":"2025-03-10"}]}},`
  + `"conditions":{"seas":[`
  + `{"dates":"2025-03-01..2025-03-07","height":1.0},{"dates":"2025-03-05","height":2.5}],`
  + `"performers":[`
  + `{"dates":"2025-03-01..2025-03-07","performers":["Ana","Bo","Cy"],"are_available":true},`
  + `{"dates":"2025-03-04","performers":["Ana","Cy"],"are_available":false}]},`
  + `"history":{`
  + `"2025-03-01":{"played":{"shows":["Revue"],"songs":["Memory"],`
  + `"billed":{"Revue":["Memory","Cabaret"]}}},`
  + `"2025-03-02":{"played":{"shows":["Piano"],"songs":["Memory","Imagine"],`
  + `"billed":{"Piano":["Memory","Imagine"]}}},`
  + `"2025-03-03":{"played":{"shows":["Revue"],"songs":["Memory","Cabaret"],`
  + `"billed":{"Revue":["Memory","Cabaret"]}}}},`
  + `"printed":{"2025-03-06":{"show":"Piano","songs":["Memory","Imagine"]}}}`

test "a saved voyage goes on through an overland trip, a cancellation and a retirement"
    with scenarios {
  with_lounge(() => {
    write_file("lounge.json", mid_voyage)
    expect lounge("split miami Overland --people 40") == """
      Miami     1,160  boards 2025-03-01, leaves 2025-03-08
      Overland     40  boards 2025-03-01, leaves 2025-03-08
      """

    expect lounge("leave overland 2025-03-02")
      == "Overland  40  boards 2025-03-01, leaves 2025-03-02"
    expect lounge("rejoin Overland --on 2025-03-04 --until 2025-03-08")
      == "Overland  40  boards 2025-03-01, leaves 2025-03-02; boards 2025-03-04, leaves 2025-03-08"
    expect lounge("seen 2025-03-05") == """
      Aboard on 2025-03-05: 1,500
      Show or song   Seen  By
      Revue         1,500  Miami, Nassau, Overland
        Memory      1,500  Miami, Nassau, Overland
        Cabaret     1,460  Miami, Nassau
      Piano         1,160  Miami
        Memory      1,500  Miami, Nassau, Overland
        Imagine     1,160  Miami
      Aerial            0
      Magic             0
      """

    expect lounge("possible 2025-03-05") == """
      Seas on 2025-03-05: 2.5 m
      Revue   can play
      Piano   can play
      Aerial  can't play: seas of 2.5 m are over its limit of 1.5 m
      Magic   can't play: Di isn't available
      """

    expect lounge("cancel 2025-03-03") == """
      2025-03-03: canceled
      This replaces: played Revue (Memory, Cabaret)
      """

    expect lounge("retire piano") == """
      Piano is out of the repertoire.
      Piano was printed for 2025-03-06, but can't play: it's out of the repertoire.
      """

    expect lounge("plan 2025-03-02..2025-03-05") == """
      Evening         Aboard  Status            Program     Seen  Expected
      Sun 2025-03-02   1,160  played            Piano          0         0
                                                  Memory   1,160     1,160
                                                  Imagine      0         0
      Mon 2025-03-03   1,460  canceled
      Tue 2025-03-04   1,500  nothing can play
      Wed 2025-03-05   1,500  draft             Revue      1,200     1,200
                                                  Memory   1,200     1,200
                                                  Cabaret      0         0

      Piano was printed for 2025-03-06, but can't play: it's out of the repertoire.
      """
  })
}

test "a damaged logbook is never overwritten" with scenarios {
  damaged = each("", `{"shows":`, `{"unknown":1}`, `{"shows":{"Piano":{"max_sea":-1}}}`)
  with_lounge(() => {
    write_file("lounge.json", damaged)
    ran = run_command("show Magic")
    expect ran.exit_code == 3 and ran.stderr.starts_with("lounge: the logbook is damaged: ")
    expect read_file("lounge.json") == damaged
  })
}

fn check_against_model(steps: [Step]) {
  with_lounge(() => {
    var week = Model(has_forecast: true)
    for step in steps { week.apply(step) }
    week.check_week()
  })
}

test "any week agrees with a model that follows each passenger" (steps: List<Step>) with scenarios {
  set_time_limit(120s)
  check_against_model(steps)
}

// A generated list is often too short for one step to meet what several others left.
test "any busy week agrees with the model" (steps: [Step; 40]) with scenarios {
  set_time_limit(120s)
  check_against_model(steps)
}

// Spread over a week, few steps correct an evening, or meet one that's printed.
test "any run of entries for one evening agrees with the model" (steps: [Step; 40]) with scenarios {
  set_time_limit(120s)
  check_against_model(steps.map(step => step.on(2)))
}

test "any entries after printing past the forecast agree with the model" (steps: [Step; 15])
    with scenarios {
  set_time_limit(120s)
  are_for_one_evening = each(false, true)
  with_lounge(() => {
    var week = Model(has_forecast: false)
    week.print_past_forecast()
    for step in steps {
      week.apply(if are_for_one_evening { step.on(2) } else { step })
      week.check_plans()
    }

    week.check_week()
  })
}

// Few generated steps name a show for an evening that's open to it.
test "naming a show after any entries agrees with the model" (entries: [(Step, Act); 10])
    with scenarios {
  set_time_limit(120s)
  has_forecast = each(false, true)
  with_lounge(() => {
    var week = Model(has_forecast)
    for at, (step, act) in entries {
      day = 2 + at % 3
      week.apply(step.on(day))
      week.apply(:print_named(day, act, 2))
    }

    week.check_week()
  })
}

table Daily | arguments: Str {
  board     | "board Tampa --people 70 --on 2025-03-02 --until 2025-03-09"
  storm     | "sea 2025-03-09 5"
  played    | "played 2025-03-03 Broadway"
  print     | "print 2025-03-09"
  named     | "print 2025-03-09 --show Magic"
  plan      | "plan 2025-03-09"
}

test "two commands at once act as if one ran after the other" (first: Daily, second: Daily)
    with scenarios {
  with_lounge(() => {
    set_sail()
    check_concurrent(first.arguments, second.arguments)
  })
}

test "of two shows that are named for one evening at once, one is refused" with scenarios {
  with_lounge(() => {
    set_sail()
    check_concurrent("print 2025-03-09 --show Magic", "print 2025-03-09 --show Piano")
  })
}

test "whatever fails, the logbook is the old one or the new one" with scenarios {
  with_lounge(() => {
    set_sail()
    check_all_or_nothing("print 2025-03-08..2025-03-09", reads: ["plan 2025-03-08..2025-03-09"])
  })
}

test "a new logbook is saved whole or not at all" with scenarios {
  with_lounge(() => check_all_or_nothing("show Piano", reads: ["shows"]))
}

test "two commands that both start a logbook lose nothing" with scenarios {
  with_lounge(() => check_concurrent("show Piano", each("show Magic", "show piano -s Imagine")))
}
