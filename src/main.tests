// These tests run the real main on a simulated machine.
import server/scenarios {
  CommandResult, check_all_or_nothing, check_concurrent, read_file, run_command, write_file,
}
import ./tests/helpers/fixtures {
  lost_duet, print_revue, print_with_standby, see_every_standby, set_sail,
}
import ./tests/helpers/model { Act, Model, Step }
import ./tests/helpers/replies { expected_counts, lineups, seen_counts }
import ./tests/helpers/terminal { expect_refusal, lounge }

// Runs a scene on a simulated machine, where each command that it types runs the real main.
pub fn with_lounge(scene: fn()) { scenarios.run(main, autostart: false, scene) }

// Miami has seen Revue, the 2nd is canceled, and everyone has left by the evening of the 6th.
fn near_farewell() {
  lounge("show Revue -s Memory -s Cabaret -p Ana --max-sea 2.5")
  lounge("show Piano -s Memory -s Imagine -p Bo")
  lounge("show 'Magic Hour' -p Cy")
  lounge("board Miami --people 1200 --on 2025-03-01 --until 2025-03-05")
  lounge("board Nassau --people 800 --on 2025-03-02 --until 2025-03-06")
  lounge("sea 2025-03-01..2025-03-07 1.5")
  lounge("available 2025-03-01..2025-03-07 Ana Bo Cy")
  lounge("played 2025-03-01 Revue")
  lounge("cancel 2025-03-02")
}

test "plan lists the named show however many have seen it, and saves nothing" with scenarios {
  with_lounge(() => {
    near_farewell()
    saved = read_file("lounge.json")
    expect lounge("plan {each("2025-03-04", "2025-03-04..2025-03-04")} --show Revue") == """
      Evening         Aboard  Status  Program     Seen  Expected
      Tue 2025-03-04   2,000  draft   Revue      1,200     1,200
                                        Memory   1,200     1,200
                                        Cabaret  1,200     1,200
      """

    expect read_file("lounge.json") == saved
  })
}

test "a named show is printed like any other, and other evenings are planned around it"
    with scenarios {
  with_lounge(() => {
    near_farewell()
    expect lounge("print 2025-03-04 --show 'magic hour'") == """
      Evening         Aboard  Status   Program     Seen  Expected
      Tue 2025-03-04   2,000  printed  Magic Hour     0         0
      """

    expect lounge("plan 2025-03-03..2025-03-04") == """
      Evening         Aboard  Status   Program      Seen  Expected
      Mon 2025-03-03   2,000  draft    Piano           0         0
                                         Memory    1,200     1,200
                                         Imagine       0         0
      Tue 2025-03-04   2,000  printed  Magic Hour      0         0
      """

    expect lounge("print 2025-03-05 --show 'Magic Hour'") == """
      Evening         Aboard  Status   Program     Seen  Expected
      Wed 2025-03-05     800  printed  Magic Hour     0       800

      Printed but not recorded, so counted only as expected: 2025-03-04.
      """
  })
}

test "a farewell show that's printed a fortnight ahead isn't used up early" with scenarios {
  farewell = each("B", "H")
  with_lounge(() => {
    for show in "ABCDEFGHIJKLMNOPQRST".chars { lounge("show {show}") }
    lounge("board Miami --people 1000 --on 2025-03-01 --until 2025-03-16")
    lounge("print 2025-03-15 --show {farewell}")
    expect expected_counts("print 2025-03-01..2025-03-15") == List.filled(15, "0")
  })
}

test "a show that's printed for a group's return isn't used before it leaves" with scenarios {
  with_lounge(() => {
    lounge("show Farewell")
    lounge("show Jazz")
    lounge("board Miami --people 1000 --on 2025-03-01 --until 2025-03-02")
    lounge("rejoin Miami --on 2025-03-30 --until 2025-03-31")
    lounge("print 2025-03-30 --show Farewell")
    expect lounge("plan 2025-03-01") == """
      Evening         Aboard  Status  Program  Seen  Expected
      Sat 2025-03-01   1,000  draft   Jazz        0         0
      """
  })
}

test "a printed show isn't used early to cover for a performer who isn't entered yet"
    with scenarios {
  with_lounge(() => {
    for show in ["Farewell -p Ana", "Revue -p Ana", "Piano"] { lounge("show {show}") }
    lounge("board Early --people 1000 --on 2025-02-28 --until 2025-03-02")
    lounge("board Miami --people 900 --on 2025-03-01 --until 2025-03-04")
    lounge("played 2025-02-28 Revue")
    lounge("available 2025-03-01 Ana")
    lounge("available 2025-03-03 Ana")
    lounge("print 2025-03-03 --show Farewell")
    expect lineups("plan 2025-03-01") == "draft Piano"
  })
}

fn expect_both_refuse(arguments: Str, message: Str) {
  for command in ["plan", "print"] { expect_refusal("{command} {arguments}", message) }
}

test "a named show has to be in the repertoire, for an open evening with an audience"
    with scenarios {
  with_lounge(() => {
    near_farewell()
    expect_both_refuse("2025-03-03 --show Reveu", "there's no show called Reveu")
    expect_both_refuse("2025-03-01 --show Revue", "2025-03-01 is already recorded as played")
    expect_both_refuse("2025-03-02 --show Piano", "2025-03-02 is already recorded as canceled")
    expect_both_refuse("2025-03-06 --show Piano", "nobody is aboard on 2025-03-06")

    lounge("print 2025-03-05 --show Piano")
    lounge("leave Nassau 2025-03-05")
    expect_both_refuse("2025-03-05 --show Piano", "nobody is aboard on 2025-03-05")
    lounge("retire Revue")
    expect_both_refuse("2025-03-03 --show revue", "there's no show called Revue")
  })
}

test "a named show needs its performers and its seas, whatever is assumed" with scenarios {
  (entry, reason) = each(
    ("unavailable 2025-03-04 Ana", "Ana isn't available"),
    ("sea 2025-03-04 2.51", "seas of 2.51 m are over its limit of 2.5 m"),
  )

  with_lounge(() => {
    near_farewell()
    lounge(entry)
    expect_both_refuse(
      "2025-03-04 --show Revue{each("", " --assume-sea 1")}",
      "Revue can't play on 2025-03-04: {reason}",
    )
  })
}

test "a named show with a limit needs an assumed sea and a standby past the forecast"
    with scenarios {
  with_lounge(() => {
    see_every_standby()
    revue = "2025-03-02 --show Revue"
    unentered = "Revue can't play on 2025-03-02: the seas haven't been entered"
    expect_both_refuse(revue, unentered)
    expect_both_refuse(
      "{revue} --assume-sea 2.01",
      "{unentered}, and assumed seas of 2.01 m are over its limit of 2 m",
    )

    expect lineups("plan 2025-03-02 --show Piano --assume-sea 2") == "draft Piano"
    expect lineups("plan {revue} --assume-sea 2") == "draft Revue, standby Quiz"
    expect lineups("print {revue} --assume-sea 2") == "printed Revue, standby Quiz"
    expect lineups("print 2025-03-03 --show Aerial --assume-sea 2")
      == "printed Aerial, standby Piano"

    for show in ["Quiz", "Piano", "Comedy"] { lounge("retire {show}") }
    expect_both_refuse(
      "2025-03-04 --show Magic --assume-sea 2",
      "Magic can't play on 2025-03-04: the seas haven't been entered, and no show can be its standby",
    )
  })
}

test "a named show replaces a printed one only once that can't play" with scenarios {
  with_lounge(() => {
    near_farewell()
    lounge("print 2025-03-04 --show Revue")
    expect_both_refuse(
      "2025-03-04 --show Piano",
      "2025-03-04 is already printed with Revue, which can still play",
    )

    lounge("unavailable 2025-03-04 Ana")
    expect lounge("print 2025-03-04 --show Piano") == """
      Evening         Aboard  Status   Program     Seen  Expected
      Tue 2025-03-04   2,000  printed  Piano          0         0
                                         Memory   1,200     1,200
                                         Imagine      0         0

      Revue was printed for 2025-03-04, but can't play: Ana isn't available.
      """

    lounge("available 2025-03-04 Ana")
    expect lineups("plan 2025-03-04") == "printed Piano"
  })
}

test "naming the show that's already printed leaves it with its printed songs" with scenarios {
  with_lounge(() => {
    print_revue()
    lounge("show Revue --replace -s Imagine -s Cabaret")
    saved = read_file("lounge.json")
    report = lounge("{each("plan", "print")} 2025-03-03 --show Revue")
    expect read_file("lounge.json") == saved
    expect report == lounge("plan 2025-03-03") and report.ends_with(lost_duet)
  })
}

test "naming a show overrides neither a first choice nor a standby that can play" with scenarios {
  with_lounge(() => {
    print_with_standby()
    expect lineups("print 2025-03-03 --show Revue") == "printed Revue, standby Piano"
    expect_both_refuse(
      "2025-03-03 --show {each("Piano", "Aerial")}",
      "2025-03-03 is already printed with Revue, which can still play",
    )

    lounge("unavailable 2025-03-03 Ana")
    expect_both_refuse(
      "2025-03-03 --show Revue",
      "Revue can't play on 2025-03-03: Ana isn't available",
    )
    expect_both_refuse(
      "2025-03-03 --show Quiz",
      "2025-03-03 is already printed with Piano, which can still play",
    )

    expect lineups("print 2025-03-03 --show Piano") == "printed Piano"
  })
}

test "--show with a range is a wrong command line, even with no logbook" with scenarios {
  with_lounge(() => {
    if each(false, true) { near_farewell() }
    saved = read_file("lounge.json")
    expect run_command("{each("plan", "print")} 2025-03-03..2025-03-04 --show Piano")
      == CommandResult { exit_code: 2, stderr: "lounge: --show is for one evening (see --help)\n" }
    expect read_file("lounge.json") == saved
  })
}

test "a value that makes no sense is rejected before anything is saved" with scenarios {
  with_lounge(() => {
    for arguments in [
      "show ' '",
      "show Piano --max-sea -1",
      "sea 2025-03-01 -0.5",
      "sea 2025-03-01 2.501",
      "sea 2025-03-02..2025-03-01 1",
      "available 2025-03-01",
      "print 2025-03-02 --assume-sea rough",
      "plan 2025-03-02 --assume-sea -1",
      "plan 2025-03-02 --assume-sea 2.501",
      "print 2025-03-02 --show ' '",
      "board Miami --people 0 --on 2025-03-01 --until 2025-03-08",
      "board Miami --people 1000001 --on 2025-03-01 --until 2025-03-08",
      "board Miami --people 9223372036854775807 --on 2025-03-01 --until 2025-03-08",
      "board Miami --people 9 --on 2025-03-01 --until 2025-03-01",
      "board Miami --people 9 --on 2025-02-30 --until 2025-03-08",
    ] {
      expect run_command(arguments).exit_code == 2
    }

    expect read_file("lounge.json") is none
  })
}

test "each logbook stands alone, and a missing one isn't read as empty" with scenarios {
  with_lounge(() => {
    lounge("--logbook aft.json show Piano")
    expect lounge("--logbook aft.json shows") == "Piano (any sea)"
    expect run_command("shows") == CommandResult {
      exit_code: 3,
      stderr: "lounge: can't use the logbook: \"lounge.json\": no such file or folder\n",
    }
  })
}

test "an entry that's made in the wrong folder is refused" with scenarios {
  entry = each(
    "sea 2025-03-02 5",
    "available 2025-03-02 Ana",
    "unavailable 2025-03-02 Ana",
    "retire Piano",
    "leave Miami 2025-03-02",
    "rejoin Miami --on 2025-03-02 --until 2025-03-03",
    "split Miami Overland --people 1",
    "remove-group Miami",
    "played 2025-03-02 Piano",
    "cancel 2025-03-02",
    "forget 2025-03-02",
    "print 2025-03-02",
  )

  with_lounge(() => {
    expect run_command(entry) == CommandResult {
      exit_code: 3,
      stderr: "lounge: can't use the logbook: \"lounge.json\": no such file or folder\n",
    }

    expect read_file("lounge.json") is none
  })
}

test "show and board say so when they start a logbook" with scenarios {
  (entry, reply) = each(
    ("show Piano", "Piano (any sea)"),
    (
      "board Miami --people 9 --on 2025-03-01 --until 2025-03-08",
      "Miami  9  boards 2025-03-01, leaves 2025-03-08",
    ),
  )

  with_lounge(() => {
    expect_refusal("show Piano --replace", "there's no show called Piano")
    expect lounge(entry) == "Started a new logbook.\n{reply}"

    // An empty logbook has still been started.
    write_file("aft.json", `{}`)
    expect lounge("--logbook aft.json {entry}") == reply
  })
}

test "a logbook from before records kept their first songs has the same counts" with scenarios {
  with_lounge(() => {
    write_file(
      "lounge.json",
      `{"shows":{"Rock":{"songs":["Don't","Don’t"],"performers":[]}},`
        + `"groups":{"Miami":{"people":9,"stays":[{"boards":"2025-03-01","leaves":"2025-03-08"}]}},`
        + `"conditions":{"seas":[],"performers":[]},"printed":{},`
        + `"history":{"2025-03-01":{"played":{"shows":["Rock"],"songs":["Don’t"]}}}}`,
    )

    expect seen_counts("2025-03-02") == "9 0 9"
    lounge("sea 2025-03-02 1")  // This saves it in today's form.
    expect seen_counts("2025-03-02") == "9 0 9"
  })
}

// Three evenings have played, and the 6th is printed. Ana and Cy are away on the 4th, the 5th is
// rough, and Di is never entered.
const mid_voyage = `{"shows":{`
  + `"Revue":{"songs":["Memory","Cabaret"],"performers":["Ana"],"max_sea":2.5},`
  + `"Piano":{"songs":["Memory","Imagine"],"performers":["Bo"]},`
  + `"Aerial":{"songs":[],"performers":["Cy"],"max_sea":1.5},`
  + `"Magic":{"songs":[],"performers":["Di"]}},`
  + `"groups":{`
  + `"Miami":{"people":1200,"stays":[{"boards":"2025-03-01","leaves":"2025-03-08"}]},`
  + `"Nassau":{"people":300,"stays":[{"boards":"2025-03-03","leaves":"2025-03-10"}]}},`
  + `"conditions":{"seas":[`
  + `{"dates":"2025-03-01..2025-03-07","height":1.0},{"dates":"2025-03-05","height":2.5}],`
  + `"performers":[`
  + `{"dates":"2025-03-01..2025-03-07","performers":["Ana","Bo","Cy"],"are_available":true},`
  + `{"dates":"2025-03-04","performers":["Ana","Cy"],"are_available":false}]},`
  + `"history":{`
  + `"2025-03-01":{"played":{"shows":["Revue"],"songs":["Memory"],`
  + `"billed":{"Revue":["Memory","Cabaret"]}}},`
  + `"2025-03-02":{"played":{"shows":["Piano"],"songs":["Memory","Imagine"],`
  + `"billed":{"Piano":["Memory","Imagine"]}}},`
  + `"2025-03-03":{"played":{"shows":["Revue"],"songs":["Memory","Cabaret"],`
  + `"billed":{"Revue":["Memory","Cabaret"]}}}},`
  + `"printed":{"2025-03-06":{"show":"Piano","songs":["Memory","Imagine"]}}}`

test "a saved voyage goes on through an overland trip, a cancellation and a retirement"
    with scenarios {
  with_lounge(() => {
    write_file("lounge.json", mid_voyage)
    expect lounge("split miami Overland --people 40") == """
      Miami     1,160  boards 2025-03-01, leaves 2025-03-08
      Overland     40  boards 2025-03-01, leaves 2025-03-08
      """

    expect lounge("leave overland 2025-03-02")
      == "Overland  40  boards 2025-03-01, leaves 2025-03-02"
    expect lounge("rejoin Overland --on 2025-03-04 --until 2025-03-08")
      == "Overland  40  boards 2025-03-01, leaves 2025-03-02; boards 2025-03-04, leaves 2025-03-08"
    expect lounge("seen 2025-03-05") == """
      Aboard on 2025-03-05: 1,500
      Show or song   Seen  By
      Revue         1,500  Miami, Nassau, Overland
        Memory      1,500  Miami, Nassau, Overland
        Cabaret     1,460  Miami, Nassau
      Piano         1,160  Miami
        Memory      1,500  Miami, Nassau, Overland
        Imagine     1,160  Miami
      Aerial            0
      Magic             0
      """

    expect lounge("possible 2025-03-05") == """
      Seas on 2025-03-05: 2.5 m
      Revue   can play
      Piano   can play
      Aerial  can't play: seas of 2.5 m are over its limit of 1.5 m
      Magic   can't play: Di isn't available
      """

    expect lounge("cancel 2025-03-03") == """
      2025-03-03: canceled
      This replaces: played Revue (Memory, Cabaret)
      """

    expect lounge("retire piano") == """
      Piano is out of the repertoire.
      Piano was printed for 2025-03-06, but can't play: it's out of the repertoire.
      """

    expect lounge("plan 2025-03-02..2025-03-05") == """
      Evening         Aboard  Status            Program     Seen  Expected
      Sun 2025-03-02   1,160  played            Piano          0         0
                                                  Memory   1,160     1,160
                                                  Imagine      0         0
      Mon 2025-03-03   1,460  canceled
      Tue 2025-03-04   1,500  nothing can play
      Wed 2025-03-05   1,500  draft             Revue      1,200     1,200
                                                  Memory   1,200     1,200
                                                  Cabaret      0         0

      Piano was printed for 2025-03-06, but can't play: it's out of the repertoire.
      """
  })
}

test "a damaged logbook is never overwritten" with scenarios {
  damaged = each("", `{"shows":`, `{"unknown":1}`, `{"shows":{"Piano":{"max_sea":-1}}}`)
  with_lounge(() => {
    write_file("lounge.json", damaged)
    ran = run_command("show Magic")
    expect ran.exit_code == 3 and ran.stderr.starts_with("lounge: the logbook is damaged: ")
    expect read_file("lounge.json") == damaged
  })
}

fn check_against_model(steps: [Step]) {
  with_lounge(() => {
    var week = Model(has_forecast: true)
    for step in steps { week.apply(step) }
    week.check_week()
  })
}

test "any week agrees with a model that follows each passenger" (steps: List<Step>) with scenarios {
  set_time_limit(120s)
  check_against_model(steps)
}

// A generated list is often too short for one step to meet what several others left.
test "any busy week agrees with the model" (steps: [Step; 40]) with scenarios {
  set_time_limit(120s)
  check_against_model(steps)
}

// Spread over a week, few steps correct an evening, or meet one that's printed.
test "any run of entries for one evening agrees with the model" (steps: [Step; 40]) with scenarios {
  set_time_limit(120s)
  check_against_model(steps.map(step => step.on(2)))
}

test "any entries after printing past the forecast agree with the model" (steps: [Step; 15])
    with scenarios {
  set_time_limit(120s)
  are_for_one_evening = each(false, true)
  with_lounge(() => {
    var week = Model(has_forecast: false)
    week.print_past_forecast()
    for step in steps {
      week.apply(if are_for_one_evening { step.on(2) } else { step })
      week.check_plans()
    }

    week.check_week()
  })
}

// Few generated steps name a show for an evening that's open to it.
test "naming a show after any entries agrees with the model" (entries: [(Step, Act); 10])
    with scenarios {
  set_time_limit(120s)
  has_forecast = each(false, true)
  with_lounge(() => {
    var week = Model(has_forecast)
    for at, (step, act) in entries {
      day = 2 + at % 3
      week.apply(step.on(day))
      week.apply(:print_named(day, act, 2))
    }

    week.check_week()
  })
}

table Daily | arguments: Str {
  board     | "board Tampa --people 70 --on 2025-03-02 --until 2025-03-09"
  storm     | "sea 2025-03-09 5"
  played    | "played 2025-03-03 Broadway"
  print     | "print 2025-03-09"
  named     | "print 2025-03-09 --show Magic"
  plan      | "plan 2025-03-09"
}

test "two commands at once act as if one ran after the other" (first: Daily, second: Daily)
    with scenarios {
  with_lounge(() => {
    set_sail()
    check_concurrent(first.arguments, second.arguments)
  })
}

test "of two shows that are named for one evening at once, one is refused" with scenarios {
  with_lounge(() => {
    set_sail()
    check_concurrent("print 2025-03-09 --show Magic", "print 2025-03-09 --show Piano")
  })
}

test "whatever fails, the logbook is the old one or the new one" with scenarios {
  with_lounge(() => {
    set_sail()
    check_all_or_nothing("print 2025-03-08..2025-03-09", reads: ["plan 2025-03-08..2025-03-09"])
  })
}

test "a new logbook is saved whole or not at all" with scenarios {
  with_lounge(() => check_all_or_nothing("show Piano", reads: ["shows"]))
}

test "two commands that both start a logbook lose nothing" with scenarios {
  with_lounge(() => check_concurrent("show Piano", each("show Magic", "show piano -s Imagine")))
}
