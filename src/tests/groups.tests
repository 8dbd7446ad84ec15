// Who boards and who leaves.
import server/scenarios
import /src/main { with_lounge }
import ./helpers/terminal { expect_refusal, lounge }

test "part of a group can go ashore and come back" with scenarios {
  with_lounge(() => {
    lounge("board Miami --people 1200 --on 2025-03-01 --until 2025-03-08")
    lounge("split miami Overland --people 40")
    lounge("leave overland 2025-03-03")
    lounge("rejoin overland --on 2025-03-05 --until 2025-03-08")
    expect lounge("groups") == """
      Miami     1,160  boards 2025-03-01, leaves 2025-03-08
      Overland     40  boards 2025-03-01, leaves 2025-03-03; boards 2025-03-05, leaves 2025-03-08
      """
  })
}

test "a group can rejoin on the day that it leaves, and leave changes only its last stay"
    with scenarios {
  with_lounge(() => {
    lounge("board Miami --people 9 --on 2025-03-01 --until 2025-03-03")
    lounge("rejoin Miami --on 2025-03-03 --until 2025-03-08")
    expect lounge("leave Miami 2025-03-05")
      == "Miami  9  boards 2025-03-01, leaves 2025-03-03; boards 2025-03-03, leaves 2025-03-05"
    expect_refusal(
      "leave Miami 2025-03-02",
      "Miami has to leave after it last boards, on 2025-03-03",
    )
    expect_refusal(
      "rejoin Miami --on 2025-03-04 --until 2025-03-09",
      "Miami can't rejoin before it leaves, on 2025-03-05",
    )
  })
}

test "a group can't be counted twice, or leave before it boards" with scenarios {
  with_lounge(() => {
    board = "board Miami --people 9 --on 2025-03-01 --until 2025-03-08"
    lounge(board)
    expect_refusal(board, "there's already a group called Miami")
    expect_refusal("split Miami MIAMI --people 1", "there's already a group called Miami")
    expect_refusal("split Miami All --people 9", "--people has to be fewer than the 9 in Miami")
    expect_refusal(
      "leave Miami 2025-03-01",
      "Miami has to leave after it last boards, on 2025-03-01",
    )
    expect_refusal(
      "rejoin Miami --on 2025-03-07 --until 2025-03-09",
      "Miami can't rejoin before it leaves, on 2025-03-08",
    )

    lounge("remove-group miami")
    expect_refusal("leave Miami 2025-03-04", "there's no group called Miami")
    expect lounge("groups") == "There are no groups."
  })
}
