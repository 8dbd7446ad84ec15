// Who counts as having seen a show or a song.
import server/scenarios
import /src/main { with_lounge }
import ./helpers/fixtures { set_sail }
import ./helpers/replies { seen_counts }
import ./helpers/terminal { expect_refusal, lounge }

test "a repeat counts those who were aboard for it and are still aboard, once each" with scenarios {
  with_lounge(() => {
    set_sail()
    lounge("played 2025-03-02 Broadway")
    lounge("played 2025-03-03 Piano")
    expect lounge("seen 2025-03-07") == """
      Aboard on 2025-03-07: 1,500
      Show or song   Seen  By
      Broadway      1,200  Miami
        Memory      1,500  Miami, Nassau
        Cabaret     1,200  Miami
      Piano         1,500  Miami, Nassau
        Memory      1,500  Miami, Nassau
        Imagine     1,500  Miami, Nassau
      Magic             0
      """

    // An evening's own show isn't an earlier one, and Miami has left by the evening of the 8th.
    expect seen_counts("2025-03-02") == "0 0 0 0 0 0 0"
    expect seen_counts("2025-03-08") == "0 300 0 300 300 300 0"
    expect not lounge("seen 2025-03-08").contains("Miami")
  })
}

test "a canceled show is unseen, even if it was recorded as played" with scenarios {
  with_lounge(() => {
    set_sail()
    lounge("played 2025-03-02 Broadway")
    expect lounge("cancel 2025-03-02")
      == "2025-03-02: canceled\nThis replaces: played Broadway (Memory, Cabaret)"
    expect seen_counts("2025-03-04") == "0 0 0 0 0 0 0"
    lounge("forget 2025-03-02")
    expect_refusal("forget 2025-03-02", "nothing is recorded for 2025-03-02")
  })
}

test "only the songs that really played are seen, whatever becomes of their show" with scenarios {
  with_lounge(() => {
    set_sail()
    lounge("played 2025-03-02 broadway magic --skip memory --add imagine")
    expect seen_counts("2025-03-04") == "1,200 0 1,200 0 0 1,200 1,200"
    lounge("retire Magic")
    lounge("show MAGIC -s Abracadabra")
    expect seen_counts("2025-03-04") == "1,200 0 1,200 0 0 1,200 1,200 0"

    expect_refusal("played 2025-03-03 Opera", "there's no show called Opera")
    expect_refusal(
      "played 2025-03-03 Piano --skip Cabaret",
      "Cabaret isn't among the songs to skip",
    )
    expect_refusal("played 2027-03-02 Piano", "2027-03-02 hasn't come yet: today is 2027-03-01")
    lounge("played 2027-03-01 Piano")
  })
}

test "people who were ashore missed the show, even if that's entered afterward" with scenarios {
  with_lounge(() => {
    set_sail()
    lounge("played 2025-03-01 Magic")
    lounge("played 2025-03-02 Broadway")
    lounge("split Miami Overland --people 40")
    lounge("leave Overland 2025-03-02")
    lounge("rejoin Overland --on 2025-03-04 --until 2025-03-08")
    expect seen_counts("2025-03-03") == "1,160 1,160 1,160 0 1,160 0 1,160"
    expect seen_counts("2025-03-04") == "1,160 1,160 1,160 0 1,160 0 1,200"
  })
}
