// How a typed name is matched with those in the logbook.
import server/scenarios { run_command, write_file }
import /src/main { with_lounge }
import ./helpers/fixtures { set_sail }
import ./helpers/terminal { expect_refusal, lounge, play }

test "a song or a performer keeps its spelling while it's in no show" with scenarios {
  with_lounge(() => {
    set_sail()
    lounge("played 2025-03-02 Broadway")
    lounge("retire Broadway")
    lounge("show Revue -s CABARET -p BO")
    expect lounge("seen 2025-03-03").ends_with("Cabaret     1,200  Miami")
    expect lounge("possible 2025-03-03").ends_with("Revue  can play")
  })
}

test "a pasted name is the one that it looks like" with scenarios {
  with_lounge(() => {
    lounge("show Piano -s 'My Way'")
    lounge("show Revue -s 'My\u{a0}Way'")
    lounge("board Miami --people 9 --on 2025-03-01 --until 2025-03-08")
    lounge("played 2025-03-01 Piano")
    expect lounge("seen 2025-03-02").ends_with("My Way         9  Miami")
    expect_refusal(
      "board Miami\u{200b} --people 9 --on 2025-03-01 --until 2025-03-08",
      "there's already a group called Miami",
    )
  })
}

test "a song is the same one with a straight or a curly apostrophe" with scenarios {
  with_lounge(() => {
    expect lounge(`show "Rock Night" -s "Don't Stop" -s "Don’t Stop" -s "Dont Stop"`) == """
      Started a new logbook.
      Rock Night (any sea)
        Songs: Don't Stop, Dont Stop
      """

    lounge(`show Piano -s "Don’t Stop"`)
    lounge("board Miami --people 1200 --on 2025-03-01 --until 2025-03-08")
    lounge(`played 2025-03-01 "Rock Night"`)
    expect lounge("seen 2025-03-02").ends_with("Piano             0\n  Don't Stop  1,200  Miami")
  })
}

test "names that were saved apart by their quotes stay apart, even in one entry" with scenarios {
  with_lounge(() => {
    write_file(
      "lounge.json",
      `{"shows":{"Rock":{"songs":["Don't","Don’t"],"performers":["O'Neil","O’Neil"]}}}`,
    )

    expect play("Rock") == "Rock (Don't, Don’t)"
    expect play(`Rock --skip "Don’t"`) == "Rock (Don't)"
    expect lounge(`unavailable 2025-03-02 "o'neil" "o’neil"`)
      == "Unavailable on 2025-03-02: O'Neil, O’Neil"
  })
}

test "Turkish ı and İ don't match I and i, and a direction mark is refused" with scenarios {
  with_lounge(() => {
    expect lounge("show Gece -s Kış -s KIŞ -s İzmir -s izmir")
      .ends_with("Songs: Kış, KIŞ, İzmir, izmir")
    for mark in ["\u{200e}", "\u{200f}", "\u{61c}"] {
      expect run_command("played 2025-03-01 Gece{mark}").exit_code == 2
    }
  })
}

test "nothing can be given a name that can't be seen" with scenarios {
  arguments = each(
    "show \u{200b}",
    "show Revue -s \u{200b}",
    "show Revue -p \u{200b}",
    "board \u{200b} --people 9 --on 2025-03-01 --until 2025-03-08",
    "split Miami \u{200b} --people 9",
    "played 2025-03-01 Piano --add \u{200b}",
  )

  with_lounge(() => {
    set_sail()
    expect run_command(arguments).exit_code == 2
  })
}

test "a logbook that already has invisible or look-alike names can be put right" with scenarios {
  with_lounge(() => {
    write_file("lounge.json", `{"shows":{"Piano":{},"Piano\u200b":{"max_sea":1},"\u200b":{}}}`)
    lounge("retire \u{200b}")
    lounge("retire piano")
    expect lounge("shows") == "Piano\u{200b} (seas up to 1 m)"
    lounge("retire piano")
    expect lounge("shows") == "There are no shows."
  })
}
