// Recording what played, and correcting it.
import server/scenarios { run_command, write_file }
import /src/main { with_lounge }
import ./helpers/fixtures { set_sail }
import ./helpers/terminal { expect_refusal, lounge, play }

test "an evening of several shows records the songs of each, once" with scenarios {
  with_lounge(() => {
    set_sail()
    expect lounge("played 2025-03-02 Magic Broadway Piano")
      == "2025-03-02: played Magic, Broadway, Piano (Memory, Cabaret, Imagine)"
    expect lounge("played 2025-03-03 Broadway Piano --skip Memory")
      == "2025-03-03: played Broadway, Piano (Cabaret, Imagine)"
  })
}

test "a correction starts from the songs that the show had when it was first recorded"
    with scenarios {
  change = each("show Revue --replace -s Imagine -s Cabaret", "retire Revue")
  with_lounge(() => {
    lounge("show Revue -s Memory -s Cabaret -s Duet")
    expect lounge("played 2025-03-01 Revue") == "2025-03-01: played Revue (Memory, Cabaret, Duet)"
    lounge(change)
    expect lounge("played 2025-03-01 Revue --skip Cabaret") == """
      2025-03-01: played Revue (Memory, Duet)
      This replaces: played Revue (Memory, Cabaret, Duet)
      """
  })
}

test "a correction drops earlier skips and adds, and knows a song that was only ever skipped"
    with scenarios {
  with_lounge(() => {
    lounge("show Revue -s Memory -s Duet")
    play("Revue --skip Duet --add Encore")
    lounge("show Revue --replace -s Imagine")
    expect_refusal(
      "played 2025-03-01 Revue --skip Imagine",
      "Imagine isn't among the songs to skip",
    )
    expect play("Revue --skip DUET") == "Revue (Memory)"
    expect play("Revue") == "Revue (Memory, Duet)"
  })
}

test "a show starts afresh once it has left the evening's record" with scenarios {
  removal = each("forget 2025-03-01", "cancel 2025-03-01", "played 2025-03-01 Magic")
  with_lounge(() => {
    lounge("show Revue -s Memory")
    lounge("show Magic")
    play("Revue Magic")
    lounge("show Revue --replace -s Imagine")
    lounge(removal)
    expect play("Revue") == "Revue (Imagine)"
  })
}

test "a show that an older logbook recorded is corrected from its present songs" with scenarios {
  with_lounge(() => {
    write_file(
      "lounge.json",
      `{"shows":{"Revue":{"songs":["Imagine"]},"Piano":{"songs":["Misty"]}},`
        + `"history":{"2025-03-01":{"played":{"shows":["Revue"],"songs":["Memory"]}}}}`,
    )

    // Piano is new to the evening, so its songs are kept.
    expect play("Revue Piano") == "Revue, Piano (Imagine, Misty)"
    lounge("show Revue --replace -s Cabaret")
    lounge("retire Piano")
    expect play("Revue Piano") == "Revue, Piano (Cabaret, Misty)"
    lounge("retire Revue")
    expect_refusal("played 2025-03-01 Revue", "there's no show called Revue")
  })
}

test "today is the date in this computer's time zone" with scenarios {
  with_lounge(() => {
    // It's just after 09:00 UTC on March 1st.
    lounge("show Piano")
    expect_refusal(
      "TZ=HST10 played 2027-03-01 Piano",
      "2027-03-01 hasn't come yet: today is 2027-02-28",
    )
    expect run_command("TZ=Nowhere played 2027-02-28 Piano").exit_code == 2
    lounge("TZ=HST10 played 2027-02-28 Piano")
  })
}
