// Holding printed evenings, and the warnings about them.
import server/scenarios
import /src/main { with_lounge }
import ./helpers/fixtures { lost_duet, print_revue, set_sail }
import ./helpers/terminal { lounge }

test "a printed evening holds when it becomes a repeat, or its show gets new songs" with scenarios {
  with_lounge(() => {
    set_sail()
    lounge("print 2025-03-03")
    lounge("played 2025-03-02 Broadway")
    lounge("show Broadway --replace -s Tomorrow")
    expect lounge("{each("plan", "print")} 2025-03-03") == """
      Evening         Aboard  Status   Program     Seen  Expected
      Mon 2025-03-03   1,500  printed  Broadway   1,200     1,200
                                         Memory   1,200     1,200
                                         Cabaret  1,200     1,200

      Broadway was printed for 2025-03-03 with songs that it no longer has: Memory, Cabaret.
      """

    expect lounge("played 2025-03-03 Broadway") == "2025-03-03: played Broadway (Memory, Cabaret)"
  })
}

test "a printed evening that becomes impossible is reported at once, and replaced" with scenarios {
  (entry, reason) = each(
    ("sea 2025-03-03 3", "seas of 3 m are over its limit of 2.5 m"),
    ("unavailable 2025-03-03 Bo", "Bo isn't available"),
    ("show Broadway --replace -p Di", "Di isn't available"),
    ("retire Broadway", "it's out of the repertoire"),
  )

  with_lounge(() => {
    set_sail()
    lounge("retire Piano")
    lounge("print 2025-03-03..2025-03-04")
    warning = "Broadway was printed for 2025-03-03, but can't play: {reason}."
    expect lounge(entry).ends_with(warning)
    expect lounge("print 2025-03-03..2025-03-04") == """
      Evening         Aboard  Status   Program  Seen  Expected
      Mon 2025-03-03   1,500  printed  Magic       0         0
      Tue 2025-03-04   1,500  printed  Magic       0     1,500

      {warning}
      """

    lounge("sea 2025-03-03 1")
    expect not lounge("plan 2025-03-03").contains("Broadway")
  })
}

test "forget warns at once of a printed evening that it brings back impossible" with scenarios {
  with_lounge(() => {
    print_revue()
    lounge("cancel 2025-03-03")
    expect lounge("sea 2025-03-03 5") == "Seas on 2025-03-03: 5 m"
    expect lounge("forget 2025-03-03") == """
      2025-03-03 is no longer recorded as: canceled
      Revue was printed for 2025-03-03, but can't play: seas of 5 m are over its limit of 2.5 m.
      """
  })
}

test "a printed evening keeps the songs that its show has lost, with a warning" with scenarios {
  with_lounge(() => {
    print_revue()
    lounge("played 2025-03-01 Revue")
    expect lounge("show Revue --replace -s Imagine -s Cabaret -p Ana --max-sea 2.5") == """
      Revue (seas up to 2.5 m)
        Performers: Ana
        Songs: Imagine, Cabaret
      {lost_duet}
      """

    // An entry doesn't repeat a warning.
    expect lounge("played 2025-03-01 Revue --skip Cabaret") == """
      2025-03-01: played Revue (Memory, Duet)
      This replaces: played Revue (Memory, Cabaret, Duet)
      """

    expect lounge("{each("plan", "print")} 2025-03-03") == """
      Evening         Aboard  Status   Program     Seen  Expected
      Mon 2025-03-03   1,200  printed  Revue      1,200     1,200
                                         Memory   1,200     1,200
                                         Cabaret      0         0
                                         Duet     1,200     1,200

      {lost_duet}
      """
  })
}

test "lost songs are reported while their evening can play, in date order with those that can't"
    with scenarios {
  with_lounge(() => {
    print_revue()
    lounge("print 2025-03-02..2025-03-04")
    lounge("sea 2025-03-02..2025-03-04 2")
    lounge("sea 2025-03-03 1")
    too_rough = "but can't play: seas of 2 m are over its limit of 1 m."
    expect lounge("show Revue --replace -s CABARET --max-sea 1").lines()[3..] == [
      "Revue was printed for 2025-03-02, {too_rough}",
      lost_duet,
      "Revue was printed for 2025-03-04, {too_rough}",
    ]

    lounge("sea 2025-03-03 2")
    expect lounge("sea 2025-03-03 1") == "Seas on 2025-03-03: 1 m\n{lost_duet}"
    lounge("cancel 2025-03-03")
    expect not lounge("plan 2025-03-03").contains(lost_duet)
    expect lounge("forget 2025-03-03").ends_with(lost_duet)
  })
}

test "a printed show comes back if the seas ease before its evening is printed again"
    with scenarios {
  with_lounge(() => {
    set_sail()
    printed = lounge("print 2025-03-03")
    lounge("sea 2025-03-03 9")
    expect lounge("plan 2025-03-03").contains("draft   Piano")
    lounge("sea 2025-03-03 2.5")
    expect lounge("plan 2025-03-03") == printed
  })
}

test "printing over a recorded evening keeps its printed show, which comes back after forget"
    with scenarios {
  with_lounge(() => {
    set_sail()
    printed = lounge("print 2025-03-03")
    lounge("sea 2025-03-03 9")
    lounge(each("cancel 2025-03-03", "played 2025-03-03 Piano"))
    lounge("print 2025-03-03")
    lounge("forget 2025-03-03")
    lounge("sea 2025-03-03 1")
    expect lounge("plan 2025-03-03") == printed
  })
}

test "a plan avoids the shows that are printed before it and after it" with scenarios {
  with_lounge(() => {
    for show in ["Comedy", "Magic", "Quiz"] { lounge("show {show}") }
    lounge("board Miami --people 9 --on 2025-03-01 --until 2025-03-04")
    expect lounge("print 2025-03-03").contains("Comedy")
    expect lounge("print 2025-03-01").contains("Magic")
    expect lounge("plan 2025-03-02") == """
      Evening         Aboard  Status  Program  Seen  Expected
      Sun 2025-03-02       9  draft   Quiz        0         0

      Printed but not recorded, so counted only as expected: 2025-03-01.
      """

    lounge("cancel 2025-03-01")
    expect lounge("plan 2025-03-02").ends_with("Magic       0         0")
  })
}
