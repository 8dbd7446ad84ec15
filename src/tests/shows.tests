// Adding, changing and retiring shows.
import server/scenarios { CommandResult, read_file, run_command }
import /src/main { with_lounge }
import ./helpers/fixtures { set_sail }
import ./helpers/terminal { expect_refusal, lounge }

test "shows are added, replaced and retired" with scenarios {
  with_lounge(() => {
    lounge("show Broadway -s Memory -s Cabaret -p Ana -p Bo --max-sea 2.5")
    lounge("show Piano -s memory -s MEMORY -p ana")
    expect lounge("shows") == """
      Broadway (seas up to 2.5 m)
        Performers: Ana, Bo
        Songs: Memory, Cabaret
      Piano (any sea)
        Performers: Ana
        Songs: Memory
      """

    expect_refusal("show piano", "there's already a show called Piano. To change it, add --replace")
    lounge("show piano --replace --no-songs --no-performers")
    lounge("retire broadway")
    expect_refusal("retire Broadway", "there's no show called Broadway")
    expect lounge("shows") == "Piano (any sea)"
    lounge("retire Piano")
    expect lounge("shows") == "There are no shows."
  })
}

test "changing a show's songs keeps its performers and its limit" with scenarios {
  with_lounge(() => {
    lounge("show Aerial -s Fly -s Soar -p Ana --max-sea 2")
    lounge("show Quiz")
    lounge("board Miami --people 1000 --on 2025-03-01 --until 2025-03-04")
    lounge("played 2025-03-01 Quiz")
    lounge("sea 2025-03-02 5")
    lounge("available 2025-03-02 Ana")
    lounge("sea 2025-03-03 1")
    lounge("unavailable 2025-03-03 Ana")
    expect lounge("show Aerial --replace -s Fly -s Rise") == """
      Aerial (seas up to 2 m)
        Performers: Ana
        Songs: Fly, Rise
      """

    expect lounge("print 2025-03-02..2025-03-03") == """
      Evening         Aboard  Status   Program   Seen  Expected
      Sun 2025-03-02   1,000  printed  Quiz     1,000     1,000
      Mon 2025-03-03   1,000  printed  Quiz     1,000     1,000
      """
  })
}

test "--replace changes just the parts that are given or cleared" with scenarios {
  (songs, songs_line) =
    each(("", "\n  Songs: X, Y"), (" -s Z", "\n  Songs: Z"), (" --no-songs", ""))
  (performers, performers_line) = each(
    ("", "\n  Performers: Ana, Bo"),
    (" -p Cy", "\n  Performers: Cy"),
    (" --no-performers", ""),
  )

  (limit, seas) =
    each(("", "seas up to 2 m"), (" --max-sea 0", "seas up to 0 m"), (" --any-sea", "any sea"))
  with_lounge(() => {
    lounge("show Aerial -s X -s Y -p Ana -p Bo --max-sea 2")
    listed = "Aerial ({seas}){performers_line}{songs_line}"
    expect lounge("show Aerial --replace{songs}{performers}{limit}") == listed
    expect lounge("shows") == listed
  })
}

test "clearing does nothing for a new show" with scenarios {
  with_lounge(() => {
    lounge("show Quiz")
    expect lounge("show Jazz -s X --no-performers --any-sea") == "Jazz (any sea)\n  Songs: X"
    expect lounge("show Mime --no-songs --max-sea 2") == "Mime (seas up to 2 m)"
    expect_refusal(
      "show Mime --any-sea",
      "there's already a show called Mime. To change it, add --replace",
    )
  })
}

test "giving and clearing the same part is a wrong command line" with scenarios {
  (parts, message) = each(
    ("--no-songs -s X", "--no-songs can't go with --song"),
    ("-p Ana --no-performers", "--no-performers can't go with --performer"),
    ("--any-sea --max-sea 3", "--any-sea can't go with --max-sea"),
  )

  with_lounge(() => {
    lounge("show Aerial -s Fly -p Ana --max-sea 2")
    saved = read_file("lounge.json")
    expect run_command("show {each("Aerial --replace", "Quiz")} {parts}")
      == CommandResult { exit_code: 2, stderr: "lounge: {message} (see --help)\n" }
    expect read_file("lounge.json") == saved
  })
}

test "--replace refuses a show that's misspelled or retired" with scenarios {
  with_lounge(() => {
    set_sail()
    expect_refusal(
      "show Braodway --replace -p Ana --max-sea 1.5",
      "there's no show called Braodway",
    )
    lounge("played 2025-03-01 Magic")
    lounge("retire Magic")
    expect_refusal("show magic --replace", "there's no show called Magic")
  })
}
