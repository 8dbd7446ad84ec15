// Entering seas and performers, and what `possible` makes of them.
import server/scenarios
import /src/main { with_lounge }
import ./helpers/terminal { expect_refusal, lounge }

test "a show needs all of its performers, and seas that are known to be within its limit"
    with scenarios {
  with_lounge(() => {
    lounge("show Aerial -p Ana -p Bo --max-sea 1.5")
    lounge("available 2025-03-01..2025-03-05 ana bo")
    lounge("unavailable 2025-03-02 BO")
    lounge("sea 2025-03-01..2025-03-04 1.5")
    lounge("sea 2025-03-03 1.51")
    for (day, sea, verdict) in [
      (1, "1.5 m", "can play"),
      (2, "1.5 m", "can't play: Bo isn't available"),
      (3, "1.51 m", "can't play: seas of 1.51 m are over its limit of 1.5 m"),
      (4, "1.5 m", "can play"),
      (5, "unknown", "can't play: the seas haven't been entered"),
      (6, "unknown", "can't play: Ana isn't available"),
    ] {
      expect lounge("possible 2025-03-0{day}") == "Seas on 2025-03-0{day}: {sea}\nAerial  {verdict}"
    }

    expect_refusal("unavailable 2025-03-01 Bo Anna", "no show has a performer called Anna")
  })
}
