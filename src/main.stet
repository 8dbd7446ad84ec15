// Reads the command line, runs one command on the logbook, and prints its reply.
import cli
import io
import json
import system
import time { Date }
import ./commands/groups { BoardOptions, RejoinOptions, SplitOptions }
import ./commands/shows { ShowOptions }
import ./commands/wording { Refusal }
import ./names { Name }
import ./storage { load, update }

// Chooses a cruise lounge's nightly shows, so that few passengers sit through a repeat.
data Options {
  logbook: cli.File?,  // where everything is kept (default: lounge.json)
  command: Command,
}

Options is cli.Cli { logbook as "--logbook FILE", command as "COMMAND" }

type Command =
  | show(name: Name, ShowOptions)  // add a show to the repertoire
  | retire(show: Name)  // take a show out of the repertoire
  | shows  // list the repertoire
  | board(group: Name, BoardOptions)  // add a group of passengers
  | leave(group: Name, date: Date)  // change the day that a group leaves
  | rejoin(group: Name, RejoinOptions)  // bring a group back after some nights ashore
  | split(group: Name, new_group: Name, SplitOptions)  // give part of a group its own name
  | remove_group(group: Name)  // remove a group that was entered by mistake
  | groups  // list the groups

fn run(command: Command, path: Path) -> Text {
  match command {
    :show(name, options) => update(path, (edit book) => shows.add(edit book, name, options))
    :retire(name) => update(path, (edit book) => shows.retire(edit book, name))
    :shows => shows.list(load(path))
    :board(name, options) => update(path, (edit book) => groups.board(edit book, name, options))
    :leave(name, date) => update(path, (edit book) => groups.leave(edit book, name, date))
    :rejoin(name, options) => update(path, (edit book) => groups.rejoin(edit book, name, options))
    :split(name, part, options) =>
      update(path, (edit book) => groups.split(edit book, name, part, options))
    :remove_group(name) => update(path, (edit book) => groups.remove(edit book, name))
    :groups => groups.list(load(path))
  }
}

fn report_error(exit_code: u8, message: Str) -> u8 {
  io.report(exit_code, "lounge: {system.unquoted_line(message)}")
}

fn main() -> u8 {
  options = cli.read<Options>("lounge") catch e { return cli.report(e) }
  path: Path = if options.logbook is some(file) { file.path() } else { "lounge.json" }
  reply = run(options.command, path) catch failure {
    return match failure {
      Refusal(refusal) => report_error(1, refusal.message)
      io.Error(e) => report_error(3, "can't use the logbook: {e}")
      json.Error(e) => report_error(3, "the logbook is damaged: {e}")
    }
  }

  io.write_stdout(reply) catch e {
    return report_error(4, "the command was carried out, but its output was lost: {e}")
  }

  0
}
