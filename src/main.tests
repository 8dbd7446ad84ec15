// The tests of whole commands are in tests/, with a file for each subject:
//
//   shows        adding, changing and retiring shows
//   names        matching typed names
//   groups       boarding, leaving, rejoining and splitting
//   conditions   seas, performers and `possible`
//   records      recording what played, and correcting it
//   seen         who counts as having seen what
//   planning     which shows a plan chooses
//   printing     holding printed evenings, and warnings
//   standbys     --assume-sea and standbys
//   named_show   --show
//   saving       the logbook's file, failures and commands that run at once
//   drawn_weeks  generated weeks, against the slow model
//
// What they share is in tests/helpers/:
//
//   terminal     typing commands
//   replies      reading what they print
//   fixtures     voyages to start from
//   calendar     dates
//   model        the slow model
//
// A module's own tests are in it or beside it, as planner.tests is. The scripts in the project's
// test/ folder run the built program, on README.md's example and on long voyages.
import server/scenarios { read_file, run_command }

// Runs a scene on a simulated machine, where each command that it types runs the real main.
pub fn with_lounge(scene: fn()) { scenarios.run(main, autostart: false, scene) }

test "a value that makes no sense is rejected before anything is saved" with scenarios {
  with_lounge(() => {
    for arguments in [
      "show ' '",
      "show Piano --max-sea -1",
      "sea 2025-03-01 -0.5",
      "sea 2025-03-01 2.501",
      "sea 2025-03-02..2025-03-01 1",
      "available 2025-03-01",
      "print 2025-03-02 --assume-sea rough",
      "plan 2025-03-02 --assume-sea -1",
      "plan 2025-03-02 --assume-sea 2.501",
      "print 2025-03-02 --show ' '",
      "board Miami --people 0 --on 2025-03-01 --until 2025-03-08",
      "board Miami --people 1000001 --on 2025-03-01 --until 2025-03-08",
      "board Miami --people 9223372036854775807 --on 2025-03-01 --until 2025-03-08",
      "board Miami --people 9 --on 2025-03-01 --until 2025-03-01",
      "board Miami --people 9 --on 2025-02-30 --until 2025-03-08",
    ] {
      expect run_command(arguments).exit_code == 2
    }

    expect read_file("lounge.json") is none
  })
}
