// Reads the command line, runs one command on the logbook, and prints its reply.
import cli
import io
import json
import system
import time { Date }
import zone
import ./commands/daily
import ./commands/groups { BoardOptions, RejoinOptions, SplitOptions }
import ./commands/plans { PlanOptions }
import ./commands/record { PlayedOptions }
import ./commands/seen
import ./commands/shows { ShowOptions }
import ./commands/warnings { with_warnings }
import ./commands/wording { Refusal }
import ./dates { Span }
import ./logbook { Logbook, keeps_printed }
import ./names { Name, NewName }
import ./repertoire { Meters }
import ./storage { load }

// Whatever the command, a printed evening that could play is saved as it was read.
claim before storage.encode(now) { last storage.decode returned was and keeps_printed(was, now) }
claim never uses files except [files.read, storage.update]
claim never uses Logbook.print except [plans.print]
claim never uses Clock.now except [local_date]

// No command saves without looking for warnings.
claim before storage.encode(_) { with_warnings returned _ }

// Chooses a cruise lounge's nightly shows, so that few passengers sit through a repeat.
// A DATE is written as 2025-03-01. DATES is one of those, or a range such as
// 2025-03-01..2025-03-07.
data Options {
  logbook: cli.File?,  // where everything is kept (default: lounge.json)
  command: Command,
}

Options is cli.Cli { logbook as "--logbook FILE", command as "COMMAND" }

type Names = List<Name> where it.size > 0

type Command =
  | show(name: NewName, ShowOptions)  // add a show to the repertoire, or change one
  | retire(show: Name)  // take a show out of the repertoire
  | shows  // list the repertoire
  | board(group: NewName, BoardOptions)  // add a group of passengers
  | leave(group: Name, date: Date)  // change the day that a group leaves
  | rejoin(group: Name, RejoinOptions)  // bring a group back after some nights ashore
  | split(group: Name, new_group: NewName, SplitOptions)  // give part of a group its own name
  | remove_group(group: Name)  // remove a group that was entered by mistake
  | groups  // list the groups
  | sea(dates: Span, meters: Meters)  // enter the wave height
  | available(dates: Span, performers: Names)  // enter who can perform
  | unavailable(dates: Span, performers: Names)  // enter who can't perform after all
  | possible(date: Date)  // say which shows can play, and why the others can't
  | played(date: Date, shows: Names, PlayedOptions)  // record what really played
  | cancel(date: Date)  // record that an evening had, or will have, no show
  | forget(date: Date)  // undo played or cancel
  | seen(date: Date)  // say how many people would recognize each show and song
  | plan(PlanOptions)  // choose a show for each evening, and save nothing
  | print(PlanOptions)  // choose as plan does, and hold those evenings from now on

fn run(command: Command, path: Path) -> Text {
  // Looking saves nothing, so a draft is never held as if it had been printed.
  claim if command is :shows | :groups | :possible(_) | :seen(_) | :plan(_) {
    storage.update never called
  }

  // Only `show` and `board` start a logbook.
  claim before storage.encode(_) {
    command is :show(_, _) | :board(_, _)
      or (last storage.decode(saved) returned _ and saved is not none)
  }

  // Only `played` depends on today's date.
  claim if command is not :played(_, _, _) { local_date never called }

  match command {
    :show(name, options) =>
      update(path, may_start: true, (edit book) => shows.add(edit book, name, options))
    :retire(name) => update(path, (edit book) => shows.retire(edit book, name))
    :shows => shows.list(load(path))
    :board(name, options) =>
      update(path, may_start: true, (edit book) => groups.board(edit book, name, options))
    :leave(name, date) => update(path, (edit book) => groups.leave(edit book, name, date))
    :rejoin(name, options) => update(path, (edit book) => groups.rejoin(edit book, name, options))
    :split(name, part, options) =>
      update(path, (edit book) => groups.split(edit book, name, part, options))
    :remove_group(name) => update(path, (edit book) => groups.remove(edit book, name))
    :groups => groups.list(load(path))
    :sea(dates, height) => update(path, (edit book) => daily.enter_sea(edit book, dates, height))
    :available(dates, performers) =>
      update(path, (edit book) => daily.enter_performers(edit book, dates, performers, true))
    :unavailable(dates, performers) =>
      update(path, (edit book) => daily.enter_performers(edit book, dates, performers, false))
    :possible(date) => daily.list_possible(load(path), date)
    :played(date, show_names, options) => {
      today = local_date()
      update(path, (edit book) => record.played(edit book, date, show_names, options, today))
    }
    :cancel(date) => update(path, (edit book) => record.cancel(edit book, date))
    :forget(date) => update(path, (edit book) => record.forget(edit book, date))
    :seen(date) => seen.list(load(path), date)
    :plan(options) => plans.draft(load(path), options)
    :print(options) => update(path, (edit book) => plans.print(edit book, options))
  }
}

fn update<E>(
  path: Path,
  may_start: Bool = false,
  command: pure fn(edit Logbook) -> Text fails E,
) -> Text {
  storage.update(path, may_start, (edit book) => with_warnings(edit book, command))
}

fn report_error(exit_code: u8, message: Str) -> u8 {
  io.report(exit_code, "lounge: {system.unquoted_line(message)}")
}

fn local_date() -> Date { zone.local(system.time_zone()).to_local(Clock.now()).date }

fn main() -> u8 {
  options = cli.read<Options>("lounge") catch e { return cli.report(e) }
  path: Path = if options.logbook is some(file) { file.path() } else { "lounge.json" }
  reply = run(options.command, path) catch failure {
    return match failure {
      Refusal(refusal) => report_error(1, refusal.message)
      zone.UnknownZone(e) => report_error(2, "can't tell today's date: {e}")
      io.Error(e) => report_error(3, "can't use the logbook: {e}")
      json.Error(e) => report_error(3, "the logbook is damaged: {e}")
    }
  }

  io.write_stdout(reply) catch e {
    return report_error(4, "the command was carried out, but its output was lost: {e}")
  }

  0
}
