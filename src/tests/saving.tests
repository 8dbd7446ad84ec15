// The logbook's file: missing, new, older and damaged ones, failures, and two commands at once.
import server/scenarios {
  CommandResult, check_all_or_nothing, check_concurrent, read_file, run_command, write_file,
}
import /src/main { with_lounge }
import ./helpers/fixtures { set_sail }
import ./helpers/replies { seen_counts }
import ./helpers/terminal { expect_refusal, lounge }

// Three evenings have played, and the 6th is printed. Ana and Cy are away on the 4th, the 5th is
// rough, and Di is never entered.
const mid_voyage = `{"shows":{`
  + `"Revue":{"songs":["Memory","Cabaret"],"performers":["Ana"],"max_sea":2.5},`
  + `"Piano":{"songs":["Memory","Imagine"],"performers":["Bo"]},`
  + `"Aerial":{"songs":[],"performers":["Cy"],"max_sea":1.5},`
  + `"Magic":{"songs":[],"performers":["Di"]}},`
  + `"groups":{`
  + `"Miami":{"people":1200,"stays":[{"boards":"2025-03-01","leaves":"2025-03-08"}]},`
  + `"Nassau":{"people":300,"stays":[{"boards":"2025-03-03","leaves":"2025-03-10"}]}},`
  + `"conditions":{"seas":[`
  + `{"dates":"2025-03-01..2025-03-07","height":1.0},{"dates":"2025-03-05","height":2.5}],`
  + `"performers":[`
  + `{"dates":"2025-03-01..2025-03-07","performers":["Ana","Bo","Cy"],"are_available":true},`
  + `{"dates":"2025-03-04","performers":["Ana","Cy"],"are_available":false}]},`
  + `"history":{`
  + `"2025-03-01":{"played":{"shows":["Revue"],"songs":["Memory"],`
  + `"billed":{"Revue":["Memory","Cabaret"]}}},`
  + `"2025-03-02":{"played":{"shows":["Piano"],"songs":["Memory","Imagine"],`
  + `"billed":{"Piano":["Memory","Imagine"]}}},`
  + `"2025-03-03":{"played":{"shows":["Revue"],"songs":["Memory","Cabaret"],`
  + `"billed":{"Revue":["Memory","Cabaret"]}}}},`
  + `"printed":{"2025-03-06":{"show":"Piano","songs":["Memory","Imagine"]}}}`

table Daily | arguments: Str {
  board     | "board Tampa --people 70 --on 2025-03-02 --until 2025-03-09"
  storm     | "sea 2025-03-09 5"
  played    | "played 2025-03-03 Broadway"
  print     | "print 2025-03-09"
  named     | "print 2025-03-09 --show Magic"
  plan      | "plan 2025-03-09"
}

test "each logbook stands alone, and a missing one isn't read as empty" with scenarios {
  with_lounge(() => {
    lounge("--logbook aft.json show Piano")
    expect lounge("--logbook aft.json shows") == "Piano (any sea)"
    expect run_command("shows") == CommandResult {
      exit_code: 3,
      stderr: "lounge: can't use the logbook: \"lounge.json\": no such file or folder\n",
    }
  })
}

test "an entry that's made in the wrong folder is refused" with scenarios {
  entry = each(
    "sea 2025-03-02 5",
    "available 2025-03-02 Ana",
    "unavailable 2025-03-02 Ana",
    "retire Piano",
    "leave Miami 2025-03-02",
    "rejoin Miami --on 2025-03-02 --until 2025-03-03",
    "split Miami Overland --people 1",
    "remove-group Miami",
    "played 2025-03-02 Piano",
    "cancel 2025-03-02",
    "forget 2025-03-02",
    "print 2025-03-02",
  )

  with_lounge(() => {
    expect run_command(entry) == CommandResult {
      exit_code: 3,
      stderr: "lounge: can't use the logbook: \"lounge.json\": no such file or folder\n",
    }

    expect read_file("lounge.json") is none
  })
}

test "show and board say so when they start a logbook" with scenarios {
  (entry, reply) = each(
    ("show Piano", "Piano (any sea)"),
    (
      "board Miami --people 9 --on 2025-03-01 --until 2025-03-08",
      "Miami  9  boards 2025-03-01, leaves 2025-03-08",
    ),
  )

  with_lounge(() => {
    expect_refusal("show Piano --replace", "there's no show called Piano")
    expect lounge(entry) == "Started a new logbook.\n{reply}"

    // An empty logbook has still been started.
    write_file("aft.json", `{}`)
    expect lounge("--logbook aft.json {entry}") == reply
  })
}

test "a logbook from before records kept their first songs has the same counts" with scenarios {
  with_lounge(() => {
    write_file(
      "lounge.json",
      `{"shows":{"Rock":{"songs":["Don't","Don’t"],"performers":[]}},`
        + `"groups":{"Miami":{"people":9,"stays":[{"boards":"2025-03-01","leaves":"2025-03-08"}]}},`
        + `"conditions":{"seas":[],"performers":[]},"printed":{},`
        + `"history":{"2025-03-01":{"played":{"shows":["Rock"],"songs":["Don’t"]}}}}`,
    )

    expect seen_counts("2025-03-02") == "9 0 9"
    lounge("sea 2025-03-02 1")  // This saves it in today's form.
    expect seen_counts("2025-03-02") == "9 0 9"
  })
}

test "a saved voyage goes on through an overland trip, a cancellation and a retirement"
    with scenarios {
  with_lounge(() => {
    write_file("lounge.json", mid_voyage)
    expect lounge("split miami Overland --people 40") == """
      Miami     1,160  boards 2025-03-01, leaves 2025-03-08
      Overland     40  boards 2025-03-01, leaves 2025-03-08
      """

    expect lounge("leave overland 2025-03-02")
      == "Overland  40  boards 2025-03-01, leaves 2025-03-02"
    expect lounge("rejoin Overland --on 2025-03-04 --until 2025-03-08")
      == "Overland  40  boards 2025-03-01, leaves 2025-03-02; boards 2025-03-04, leaves 2025-03-08"
    expect lounge("seen 2025-03-05") == """
      Aboard on 2025-03-05: 1,500
      Show or song   Seen  By
      Revue         1,500  Miami, Nassau, Overland
        Memory      1,500  Miami, Nassau, Overland
        Cabaret     1,460  Miami, Nassau
      Piano         1,160  Miami
        Memory      1,500  Miami, Nassau, Overland
        Imagine     1,160  Miami
      Aerial            0
      Magic             0
      """

    expect lounge("possible 2025-03-05") == """
      Seas on 2025-03-05: 2.5 m
      Revue   can play
      Piano   can play
      Aerial  can't play: seas of 2.5 m are over its limit of 1.5 m
      Magic   can't play: Di isn't available
      """

    expect lounge("cancel 2025-03-03") == """
      2025-03-03: canceled
      This replaces: played Revue (Memory, Cabaret)
      """

    expect lounge("retire piano") == """
      Piano is out of the repertoire.
      Piano was printed for 2025-03-06, but can't play: it's out of the repertoire.
      """

    expect lounge("plan 2025-03-02..2025-03-05") == """
      Evening         Aboard  Status            Program     Seen  Expected
      Sun 2025-03-02   1,160  played            Piano          0         0
                                                  Memory   1,160     1,160
                                                  Imagine      0         0
      Mon 2025-03-03   1,460  canceled
      Tue 2025-03-04   1,500  nothing can play
      Wed 2025-03-05   1,500  draft             Revue      1,200     1,200
                                                  Memory   1,200     1,200
                                                  Cabaret      0         0

      Piano was printed for 2025-03-06, but can't play: it's out of the repertoire.
      """
  })
}

test "a damaged logbook is never overwritten" with scenarios {
  damaged = each("", `{"shows":`, `{"unknown":1}`, `{"shows":{"Piano":{"max_sea":-1}}}`)
  with_lounge(() => {
    write_file("lounge.json", damaged)
    ran = run_command("show Magic")
    expect ran.exit_code == 3 and ran.stderr.starts_with("lounge: the logbook is damaged: ")
    expect read_file("lounge.json") == damaged
  })
}

test "two commands at once act as if one ran after the other" (first: Daily, second: Daily)
    with scenarios {
  with_lounge(() => {
    set_sail()
    check_concurrent(first.arguments, second.arguments)
  })
}

test "of two shows that are named for one evening at once, one is refused" with scenarios {
  with_lounge(() => {
    set_sail()
    check_concurrent("print 2025-03-09 --show Magic", "print 2025-03-09 --show Piano")
  })
}

test "whatever fails, the logbook is the old one or the new one" with scenarios {
  with_lounge(() => {
    set_sail()
    check_all_or_nothing("print 2025-03-08..2025-03-09", reads: ["plan 2025-03-08..2025-03-09"])
  })
}

test "a new logbook is saved whole or not at all" with scenarios {
  with_lounge(() => check_all_or_nothing("show Piano", reads: ["shows"]))
}

test "two commands that both start a logbook lose nothing" with scenarios {
  with_lounge(() => check_concurrent("show Piano", each("show Magic", "show piano -s Imagine")))
}
