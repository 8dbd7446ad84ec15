// Types commands on the simulated machine that `with_lounge` starts.
import server/scenarios { read_file, run_command }

// Runs a command that has to succeed, and returns what it printed, less the last newline.
pub fn lounge(arguments: Str) -> ignorable Text {
  ran = run_command(arguments)
  expect (ran.exit_code, ran.stderr) == (0, "")
  expect ran.stdout.ends_with("\n")
  ran.stdout.trim_suffix("\n")
}

// The command is refused and changes nothing. If a message is given, that's all that it says.
pub fn expect_refusal(arguments: Str, message: Str? = none) {
  saved = read_file("lounge.json")
  ran = run_command(arguments)
  expect (ran.exit_code, ran.stdout) == (1, "")
  if message is some(reason) { expect ran.stderr == "lounge: {reason}\n" }
  expect read_file("lounge.json") == saved
}

// Records March 1st, and returns what that says was played.
pub fn play(arguments: Str) -> ignorable Text {
  lounge("played 2025-03-01 {arguments}").lines()[0].trim_prefix("2025-03-01: played ")
}
