// Printing past the forecast with --assume-sea, and the standbys that it brings.
import server/scenarios
import /src/main { with_lounge }
import ./helpers/fixtures { print_with_standby, see_every_standby }
import ./helpers/replies { lineups }
import ./helpers/terminal { lounge, play }

const too_rough_for_revue =
  "Revue was printed for 2025-03-03, but can't play: seas of 3 m are over its limit of 2.5 m."

const no_bo = "Piano was printed as the standby for 2025-03-03, but can't play: Bo isn't available."

test "assumed seas allow a show with a limit, but only with a standby" with scenarios {
  with_lounge(() => {
    lounge("show Revue -s Duet -p Ana --max-sea 2.5")
    lounge("show Aerial -p Dee --max-sea 1.5")
    lounge("show Magic -p Eve --max-sea 4")
    lounge("show Quiz -p Cy")
    lounge("show Piano -s Imagine -p Bo")
    lounge("board Miami --people 1200 --on 2025-03-01 --until 2025-03-06")
    lounge("sea 2025-03-05 3")
    lounge("available 2025-03-02 Ana Bo Cy")
    lounge("available 2025-03-03 Dee Bo Cy")
    lounge("available 2025-03-04..2025-03-05 Eve")
    lounge("played 2025-03-01 Quiz Piano")
    expect lounge("plan 2025-03-02..2025-03-05 --assume-sea 1.5") == """
      Evening         Aboard  Status            Program     Seen  Expected
      Sun 2025-03-02   1,200  draft             Revue          0         0
                                                  Duet         0         0
                              standby           Quiz       1,200     1,200
      Mon 2025-03-03   1,200  draft             Aerial         0         0
                              standby           Piano      1,200     1,200
                                                  Imagine  1,200     1,200
      Tue 2025-03-04   1,200  nothing can play
      Wed 2025-03-05   1,200  draft             Magic          0         0
      """

    expect not lounge("plan 2025-03-03 --assume-sea 1.51").contains("Aerial")
    expect not lounge("plan 2025-03-02..2025-03-05").contains("standby")

    // Entered seas count, whatever is assumed.
    lounge("sea 2025-03-03 2")
    expect not lounge("plan 2025-03-03 --assume-sea 1.5").contains("Aerial")
    lounge("sea 2025-03-03 1")
    expect lounge("plan 2025-03-03 --assume-sea 9").ends_with("draft   Aerial      0         0")
  })
}

test "standbys that tie take turns, but one with a lower Expected goes first" with scenarios {
  with_lounge(() => {
    see_every_standby()
    expect lineups("plan 2025-03-02..2025-03-04 --assume-sea 2")
      == "draft Revue, standby Quiz, draft Aerial, standby Piano, draft Magic, standby Quiz"

    // Nassau knows Comedy's song but not the show, and a standby goes by its show's count alone.
    lounge("show Comedy --replace -s Encore")
    lounge("board Nassau --people 5 --on 2025-02-28 --until 2025-03-01")
    lounge("rejoin Nassau --on 2025-03-02 --until 2025-03-05")
    lounge("played 2025-02-28 Quiz Piano --add Encore")
    expect lineups("plan 2025-03-02..2025-03-04 --assume-sea 2")
      == "draft Revue, standby Comedy, draft Aerial, standby Comedy, draft Magic, standby Comedy"
  })
}

test "a storm brings no repeats while there were fresh standbys to spare" with scenarios {
  with_lounge(() => {
    for show in ["L1", "L2", "L3"] { lounge("show {show} --max-sea 2") }
    for show in "ABCDEFGH".chars { lounge("show {show}") }
    lounge("board Miami --people 1000 --on 2025-03-01 --until 2025-03-08")
    lounge("print 2025-03-01..2025-03-07 --assume-sea 1")
    lounge("sea 2025-03-01..2025-03-02 4")
    expect lineups("plan 2025-03-01..2025-03-07").replace("printed ", "")
      == "E, F, A, B, C, D, L1, standby E"
  })
}

test "a standby is the one that the fewest of its own audience are due to see later"
    with scenarios {
  with_lounge(() => {
    lounge("show Aerial --max-sea 2")
    lounge("show Quiz")
    lounge("show Jazz")
    lounge("board Miami --people 1000 --on 2025-03-01 --until 2025-03-03")
    lounge("board Nassau --people 200 --on 2025-03-01 --until 2025-03-05")
    lounge("board Tampa --people 3000 --on 2025-03-03 --until 2025-03-05")
    lounge("print 2025-03-02 --show Quiz")
    lounge("print 2025-03-04 --show Jazz")
    expect lounge("print 2025-03-01 --show Aerial --assume-sea 1") == """
      Evening         Aboard  Status   Program  Seen  Expected
      Sat 2025-03-01   1,200  printed  Aerial      0         0
                              standby  Jazz        0         0
      """
  })
}

test "a standby that was printed earlier counts as the previous evening's" with scenarios {
  with_lounge(() => {
    see_every_standby()
    expect lineups("print 2025-03-02 --assume-sea 2") == "printed Revue, standby Quiz"
    expect lineups("print 2025-03-03 --assume-sea 2") == "printed Aerial, standby Piano"
    lounge("played 2025-03-02 Revue")
    lounge("retire Piano")
    expect lineups("plan 2025-03-03") == "printed Aerial, standby Comedy"
  })
}

test "a first choice and its standby are held, and the standby isn't expected" with scenarios {
  with_lounge(() => {
    printed = print_with_standby()
    expect printed == """
      Evening         Aboard  Status   Program     Seen  Expected
      Mon 2025-03-03   2,000  printed  Revue          0         0
                                         Memory   1,200     1,200
                                         Duet         0         0
                              standby  Piano      1,200     1,200
                                         Memory   1,200     1,200
                                         Imagine  1,200     1,200
      Tue 2025-03-04   2,000  printed  Piano      1,200     1,200
                                         Memory   1,200     2,000
                                         Imagine  1,200     1,200
      """

    expect lounge("possible 2025-03-03")
      .starts_with("Seas on 2025-03-03: unknown\nRevue   can't play: the seas haven't been entered")

    // Neither a fresher standby nor calm seas change it.
    lounge("show Comedy")
    again = "{each("plan", "print")} 2025-03-03..2025-03-04{each("", " --assume-sea 9")}"
    expect lounge(again) == printed
    lounge("sea 2025-03-03 0")
    expect lounge(again) == printed
  })
}

test "a standby takes over from a first choice, which can come back until it's printed again"
    with scenarios {
  (entry, undo) = each(
    ("sea 2025-03-03 2.51", "sea 2025-03-03 2.5"),
    ("unavailable 2025-03-03 Ana", "available 2025-03-03 Ana"),
    ("retire Revue", "show Revue -s Memory -s Duet --max-sea 1"),
  )

  with_lounge(() => {
    print_with_standby()
    lounge("show Comedy")
    lounge(entry)
    expect lineups("plan 2025-03-03 --assume-sea 1") == "printed Piano"
    expect lounge("plan 2025-03-04").contains("printed  Piano      1,200     2,000")
    lounge(undo)
    expect lineups("plan 2025-03-03") == "printed Revue, standby Piano"

    lounge(entry)
    expect lineups("print 2025-03-03") == "printed Piano"
    expect not lounge("plan 2025-03-03").contains("Revue")
    lounge(undo)
    expect lineups("plan 2025-03-03") == "printed Piano"
  })
}

test "an evening is filled afresh if neither of its shows can play" with scenarios {
  with_lounge(() => {
    print_with_standby()
    lounge("show Magic --max-sea 3")
    lounge("unavailable 2025-03-03 Ana Bo")
    expect lineups("plan 2025-03-03") == "draft Quiz"
    expect lineups("print 2025-03-03 --assume-sea 3") == "printed Magic, standby Quiz"
    lounge("available 2025-03-03 Ana Bo")
    expect lineups("plan 2025-03-03") == "printed Magic, standby Quiz"
  })
}

test "a lost standby is replaced if there's another, and otherwise can come back" with scenarios {
  with_lounge(() => {
    print_with_standby()
    lounge("unavailable 2025-03-03 Bo Cy")
    expect lineups("print 2025-03-03") == "printed Revue"
    lounge("available 2025-03-03 Cy")
    expect lineups("plan 2025-03-03") == "printed Revue, standby Quiz"
    lounge("available 2025-03-03 Bo")
    expect lineups("plan 2025-03-03") == "printed Revue, standby Piano"

    // With a limit, Piano can't play in unentered seas. Without one, Revue isn't its own standby.
    lounge("show Piano --replace --max-sea 9")
    lounge("show Revue --replace --any-sea")
    expect lineups("print 2025-03-03") == "printed Revue, standby Quiz"
    lounge("show Piano --replace --any-sea")
    expect lineups("plan 2025-03-03") == "printed Revue, standby Quiz"
  })
}

test "a takeover and a lost standby are reported at once, and under each plan" with scenarios {
  with_lounge(() => {
    print_with_standby()
    takeover = "{too_rough_for_revue} Piano plays instead."
    expect lounge("sea 2025-03-03 3") == "Seas on 2025-03-03: 3 m\n{takeover}"
    expect lounge("plan 2025-03-03..2025-03-04") == """
      Evening         Aboard  Status   Program     Seen  Expected
      Mon 2025-03-03   2,000  printed  Piano      1,200     1,200
                                         Memory   1,200     1,200
                                         Imagine  1,200     1,200
      Tue 2025-03-04   2,000  printed  Piano      1,200     2,000
                                         Memory   1,200     2,000
                                         Imagine  1,200     2,000

      {takeover}
      """

    expect lounge("sea 2025-03-03 2.5") == "Seas on 2025-03-03: 2.5 m"
    expect lounge("unavailable 2025-03-03 Bo") == "Unavailable on 2025-03-03: Bo\n{no_bo}"
    expect lounge("print 2025-03-03") == """
      Evening         Aboard  Status   Program    Seen  Expected
      Mon 2025-03-03   2,000  printed  Revue         0         0
                                         Memory  1,200     1,200
                                         Duet        0         0
                              standby  Quiz      2,000     2,000

      {no_bo}
      """

    expect not lounge("plan 2025-03-03").contains("Piano")
  })
}

test "losing a standby that has taken over takes back that it plays instead" with scenarios {
  with_lounge(() => {
    print_with_standby()
    lounge("sea 2025-03-03 3")
    expect lounge("unavailable 2025-03-03 Bo").lines()[1..] == [too_rough_for_revue, no_bo]
  })
}

test "a standby's lost songs are reported once, even as it becomes the only show" with scenarios {
  with_lounge(() => {
    print_with_standby()
    lounge("cancel 2025-03-04")
    lost = "for 2025-03-03 with songs that it no longer has: Imagine."
    as_standby = "Piano was printed as the standby {lost}"
    expect lounge("show Piano --replace -s Memory -p Bo").lines()[3..] == [as_standby]
    lounge("sea 2025-03-03 3")
    expect lounge("print 2025-03-03").cut_text("\n\n").1
      == "{too_rough_for_revue} Piano plays instead.\n{as_standby}"
    expect lounge("plan 2025-03-03").cut_text("\n\n").1 == "Piano was printed {lost}"
  })
}

test "played takes either show's printed songs, whatever has become of it" with scenarios {
  change = each("show Piano --replace -s Misty", "retire Piano")
  with_lounge(() => {
    lounge("show Revue -s Duet --max-sea 2")
    lounge("show Piano -s Memory -s Imagine")
    lounge("board Miami --people 9 --on 2025-03-01 --until 2025-03-02")
    expect lineups("print 2025-03-01 --assume-sea 2") == "printed Revue, standby Piano"
    lounge(change)
    lounge("retire Revue")
    expect play("PIANO --skip IMAGINE") == "Piano (Memory)"
    expect play("Piano Revue") == "Piano, Revue (Memory, Imagine, Duet)"
  })
}

test "a standby is unseen until it's recorded, and forget brings both shows back" with scenarios {
  with_lounge(() => {
    printed = print_with_standby()
    unseen = lounge("seen 2025-03-04")
    lounge("sea 2025-03-03 3")
    expect lounge("seen 2025-03-04") == unseen
    lounge("played 2025-03-03 Piano")
    expect lounge("seen 2025-03-04").contains("Imagine     2,000  Miami, Nassau")
    expect lineups("print 2025-03-03") == "played Piano"
    lounge("sea 2025-03-03 1")
    lounge("forget 2025-03-03")
    expect lounge("plan 2025-03-03..2025-03-04") == printed
  })
}
