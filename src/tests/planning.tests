// Which shows a plan chooses, and how far it looks ahead.
import server/scenarios
import /src/main { with_lounge }
import ./helpers/calendar { march }
import ./helpers/fixtures { set_sail }
import ./helpers/replies { expected_counts, read_plan }
import ./helpers/terminal { lounge }

// Plans from March 1st for a group that's aboard for just one evening and a later storm, in which
// only the piano can play. Returns whether the piano is saved for the storm.
fn saves_piano(evening: Int, storm: Int) -> Bool {
  lounge("show Piano")
  lounge("show Broadway --max-sea 2")
  lounge("sea {march(1)}..{march(31)} 1")
  lounge("sea {march(storm)} 5")
  lounge("board Early --people 1 --on {march(1)} --until {march(2)}")
  lounge("board Miami --people 9 --on {march(evening)} --until {march(evening + 1)}")
  lounge("rejoin Miami --on {march(storm)} --until {march(storm + 1)}")
  read_plan(lounge("plan {march(1)}..{march(evening)}"))[evening - 1].rows[0].item == "Broadway"
}

// Miami has seen Broadway, which needs seas that are entered only for the 2nd.
fn forecast_one_evening() {
  lounge("show Broadway --max-sea 2")
  lounge("show Piano")
  lounge("board Miami --people 1200 --on 2025-03-01 --until 2025-03-08")
  lounge("board Nassau --people 5 --on 2025-03-02 --until 2025-03-08")
  lounge("played 2025-03-01 Broadway")
  lounge("sea 2025-03-02 1")
}

// Miami has seen Broadway. The pianist is entered for the week, and Ana only up to the 2nd.
fn enter_ana_daily() {
  lounge("show Broadway -p Ana")
  lounge("show Piano -p Pat")
  lounge("board Miami --people 1200 --on 2025-03-01 --until 2025-03-08")
  lounge("board Nassau --people 5 --on 2025-03-02 --until 2025-03-08")
  lounge("available 2025-03-01..2025-03-07 Pat")
  lounge("available 2025-03-01..2025-03-02 Ana")
  lounge("played 2025-03-01 Broadway")
}

test "a plan saves the piano for the storm, and counts who would know each item" with scenarios {
  with_lounge(() => {
    set_sail()
    lounge("played 2025-03-01 Broadway --skip Cabaret")
    lounge("cancel 2025-03-02")
    lounge("sea 2025-03-04 5")
    lounge("unavailable 2025-03-05..2025-03-10 Ana Cy")
    expect lounge("plan 2025-02-28..2025-03-05") == """
      Evening         Aboard  Status            Program     Seen  Expected
      Fri 2025-02-28       0  nobody aboard
      Sat 2025-03-01   1,200  played            Broadway       0         0
                                                  Memory       0         0
      Sun 2025-03-02   1,200  canceled
      Mon 2025-03-03   1,500  draft             Magic          0         0
      Tue 2025-03-04   1,500  draft             Piano          0         0
                                                  Memory   1,200     1,200
                                                  Imagine      0         0
      Wed 2025-03-05   1,500  nothing can play
      """

    // The storm counts even when it's past the evenings that were asked for.
    expect lounge("plan 2025-03-03").contains("Magic")
  })
}

test "a plan's first evening is chosen with two weeks in view" with scenarios {
  with_lounge(() => { expect saves_piano(1, storm: 14) })
}

test "every evening is chosen with the next week in view" with scenarios {
  evening = each(1..=15)
  with_lounge(() => { expect saves_piano(evening, storm: evening + 7) })
}

test "a fresh show is saved for an evening past the forecast only if that's asked for too"
    with scenarios {
  option = each("", " --assume-sea 3")
  with_lounge(() => {
    forecast_one_evening()
    expect lounge("plan 2025-03-02{option}") == """
      Evening         Aboard  Status  Program  Seen  Expected
      Sun 2025-03-02   1,205  draft   Piano       0         0
      """

    expect lounge("plan 2025-03-02..2025-03-03{option}") == """
      Evening         Aboard  Status  Program    Seen  Expected
      Sun 2025-03-02   1,205  draft   Broadway  1,200     1,200
      Mon 2025-03-03   1,205  draft   Piano         0         0
      """
  })
}

test "a fresh show isn't saved for later unknown seas when the plan also starts in them"
    with scenarios {
  with_lounge(() => {
    forecast_one_evening()
    lounge("board Early --people 3 --on 2025-02-28 --until 2025-03-01")

    // The 28th is either the plan's first evening, or a gap in the forecast.
    lounge("board Earlier --people 3 --on 2025-02-27 --until 2025-02-28")
    lounge("sea 2025-02-27 1")
    plan = lounge("plan {each("2025-02-28", "2025-02-27")}..2025-03-02")
    expect plan.contains("2025-03-02   1,205  draft   Piano")
  })
}

test "an evening with unknown seas saves a show for a later one, wherever the plan starts"
    with scenarios {
  with_lounge(() => {
    lounge("show Piano")
    lounge("show Revue -p Ana")
    lounge("board Early --people 3 --on 2025-03-01 --until 2025-03-02")
    lounge("board Miami --people 1200 --on 2025-03-02 --until 2025-03-04")
    lounge("available 2025-03-01..2025-03-02 Ana")
    lounge("unavailable 2025-03-03 Ana")
    lounge("sea 2025-03-01 1")
    plan = lounge("plan {each("2025-03-01", "2025-03-02")}..2025-03-02")
    expect plan.contains("2025-03-02   1,200  draft   Revue")
  })
}

test "a forecast for part of the week causes no repeats" with scenarios {
  need = each("-p Ana", "--max-sea 2.5")
  with_lounge(() => {
    for show in ["A", "B", "C"] { lounge("show {show}") }
    for show in ["W", "X", "Y", "Z"] { lounge("show {show} {need}") }
    lounge("board Miami --people 1000 --on 2025-03-01 --until 2025-03-08")
    if need == "-p Ana" {
      lounge("available 2025-03-01..2025-03-04 Ana")
      lounge("unavailable 2025-03-05..2025-03-07 Ana")
    }

    lounge("sea 2025-03-01..2025-03-04 1")
    expect expected_counts("print 2025-03-01..2025-03-07") == List.filled(7, "0")
  })
}

test "three weeks that are asked for together are planned together" with scenarios {
  forecast = each(4, 21)
  with_lounge(() => {
    for show in "ABCDEFG".chars { lounge("show {show}") }
    for show in "HIJKLMNOPQRSTU".chars { lounge("show {show} -p Ana") }
    lounge("board Miami --people 1000 --on 2025-03-01 --until 2025-03-22")
    lounge("available 2025-03-01..2025-03-14 Ana")
    lounge("unavailable 2025-03-15..2025-03-21 Ana")
    lounge("sea 2025-03-01..{march(forecast)} 1")
    expect expected_counts("print 2025-03-01..2025-03-21") == List.filled(21, "0")
  })
}

test "each show goes on the one evening that leaves the others theirs, past the forecast too"
    with scenarios {
  with_lounge(() => {
    lounge("show Quiz")
    lounge("show Revue -p Ana")
    lounge("show Dance --max-sea 2.5")
    lounge("board Miami --people 1000 --on 2025-03-01 --until 2025-03-04")
    lounge("sea 2025-03-01..2025-03-02 1")
    lounge("available 2025-03-01 Ana")
    lounge("unavailable 2025-03-02..2025-03-03 Ana")
    expect lounge("print 2025-03-01..2025-03-03") == """
      Evening         Aboard  Status   Program  Seen  Expected
      Sat 2025-03-01   1,000  printed  Revue       0         0
      Sun 2025-03-02   1,000  printed  Dance       0         0
      Mon 2025-03-03   1,000  printed  Quiz        0         0
      """
  })
}

test "a fresh show isn't saved for evenings whose other performers aren't entered yet"
    with scenarios {
  with_lounge(() => {
    enter_ana_daily()
    plan = lounge("plan 2025-03-02..{each("2025-03-02", "2025-03-07")}")
    expect plan.contains("2025-03-02   1,205  draft   Piano")
  })
}

test "a fresh show is saved for evenings when the others are known to be away" with scenarios {
  with_lounge(() => {
    enter_ana_daily()
    lounge("unavailable 2025-03-03..2025-03-07 Ana")
    expect lounge("plan 2025-03-02").contains("Broadway")
  })
}

test "a guest's fresh show plays on the one evening that's entered for them" with scenarios {
  with_lounge(() => {
    enter_ana_daily()
    lounge("show Magic -p Cy")
    lounge("available 2025-03-02 Cy")
    expect lounge("plan 2025-03-02").contains("Magic")
  })
}

test "a plan avoids what played years ago for people who have come back" with scenarios {
  with_lounge(() => {
    lounge("show Piano")
    lounge("show Magic")
    lounge("board Regulars --people 1000000 --on 2015-03-01 --until 2015-03-02")
    lounge("played 2015-03-01 Piano")
    lounge("rejoin Regulars --on 2025-03-01 --until 2025-03-02")
    expect lounge("plan 2025-03-01").contains("Magic")
  })
}

test "a long voyage has no repeat while a fresh show is left, up to the calendar's end"
    with scenarios {
  with_lounge(() => {
    for number in 10..40 { lounge("show Act{number}") }
    lounge("board World --people 900 --on 9999-12-01 --until 9999-12-31")
    plan = lounge("plan 9999-12-01..9999-12-31")
    for number in 10..40 { expect plan.count("Act{number}") == 1 }
  })
}
