// The commands that record what really played.
//
// A record starts from each show's starting songs, and then skips or adds some. It saves those
// starting songs too, so that a correction can start from the same ones.
import cli
import time { Date }
import /src/history { Outcome, Program }
import /src/logbook { Logbook, only_history_differs, only_shows_differ }
import /src/names { Name, NewName }
import ./shows
import ./wording { Refusal, recorded_as }

pub data PlayedOptions {
  skipped: List<Name>,   // a song that was left out
  added: List<NewName>,  // an extra song, such as an encore
}

pub PlayedOptions is cli.Cli { skipped as "--skip SONG", added as "--add SONG" }

// Nothing in the logbook has changed but this evening's record.
spec fn changes_only(was: Logbook, now: Logbook, date: Date) -> Bool {
  only_history_differs(was, now) and every other: Date {
    other == date or now.history.get(other) == was.history.get(other)
  }
}

// The starting songs that this evening's record has saved for this show.
spec fn saved_starting_songs(book: Logbook, show: Name, date: Date) -> List<Name>? {
  some(:played(program)) = book.history.get(date) else return none
  program.starting_songs.get(show)
}

// The evening lists this show, but its record is from before starting songs were saved.
fn is_older_record(book: Logbook, show: Name, date: Date) -> Bool {
  claim result
    == (saved_starting_songs(book, show, date) is none
      and book.history.get(date) is some(:played(listed))
      and listed.has(:show(show)))

  book.history.get(date) is some(:played(program))
    and program.shows.has(show)
    and not program.starting_songs.has(show)
}

// A show's starting songs are those that the evening's record has saved, or else those that were
// printed for it, even as the standby, or else its present ones.
spec fn starting_songs(book: Logbook, show: Name, date: Date) -> [Name] {
  if saved_starting_songs(book, show, date) is some(songs) { return songs }
  if book.printed.get(date) is some(bill) and bill.show == show { return bill.songs }
  if book.printed.get(date)?.standby is some(bill) and bill.show == show { return bill.songs }
  if book.shows.get(show) is some(present) { present.songs } else { [] }
}

// Each show was recorded or printed for this evening, or is in the repertoire, and each song is in
// one of them.
spec fn are_known(book: Logbook, date: Date, show_names: [Name], songs: [Name]) -> Bool {
  (every show in show_names {
    saved_starting_songs(book, show, date) is not none
      or book.printed.get(date)?.show == show
      or book.printed.get(date)?.standby?.show == show
      or book.shows.has(show)
  })
    and every song in songs {
      any show in show_names { starting_songs(book, show, date).has(song) }
    }
}

pub fn played(
  edit book: Logbook,
  date: Date,
  typed: [Name],
  options: PlayedOptions,
  today: Date,
) -> Text {
  spec named = (old book).show_names().spell_all(typed)
  spec song_names = (old book).song_names()
  spec left_out = song_names.spell_all(options.skipped)
  claim succeeds == (date <= today and are_known(old book, date, named, left_out))
  claim changes_only(old book, book, date)
  claim if succeeds {
    book.history.get(date) is some(:played(recorded))
      and recorded.shows == named
      and recorded.songs
        == song_names.spell_all(songs_sung(old book, date, named, left_out, options.added))
  }

  // The next correction starts from the same songs, and a show that's left out starts afresh.
  claim if succeeds {
    every show: Name {
      if named.has(show) and not is_older_record(old book, show, date) {
        saved_starting_songs(book, show, date) == starting_songs(old book, show, date)
      } else {
        saved_starting_songs(book, show, date) is none
      }
    }
  }

  if date > today {
    fail Refusal { message: "{date} hasn't come yet: today is {today}" }
  }

  show_names = book.show_names().spell_all(typed)
  speller = book.song_names()
  songs = songs_sung(book, date, show_names, speller.spell_all(options.skipped), options.added)
  program = Program {
    shows: show_names,
    songs: speller.spell_all(songs),
    starting_songs: starting_songs_to_save(book, date, show_names),
  }

  record(edit book, date, :played(program))
}

// An older record's starting songs aren't known, and its show's present ones mustn't pass for them.
fn starting_songs_to_save(book: Logbook, date: Date, show_names: [Name]) -> Map<Name, List<Name>> {
  claim if are_known(book, date, show_names, []) { succeeds }
  claim if succeeds {
    every show: Name {
      if show_names.has(show) and not is_older_record(book, show, date) {
        result.get(show) == starting_songs(book, show, date)
      } else {
        not result.has(show)
      }
    }
  }

  var to_save = Map<Name, List<Name>>()
  for at, show in show_names {
    invariant every other: Name {
      if show_names[..at].has(other) and not is_older_record(book, other, date) {
        to_save.get(other) == starting_songs(book, other, date)
      } else {
        not to_save.has(other)
      }
    }

    if not is_older_record(book, show, date) {
      to_save[show] = find_starting_songs(book, show, date)
    }
  }

  to_save
}

fn songs_sung(
  book: Logbook,
  date: Date,
  show_names: [Name],
  skipped: [Name],
  added: [Name],
) -> List<Name> {
  claim succeeds == are_known(book, date, show_names, skipped)
  claim if succeeds {
    every song: Name {
      result.has(song)
        == (added.has(song)
          or (not skipped.has(song)
            and any show in show_names { starting_songs(book, show, date).has(song) }))
    }
  }

  var songs = List<Name>()
  for at, show in show_names {
    invariant every song: Name {
      songs.has(song) == any done in show_names[..at] { starting_songs(book, done, date).has(song) }
    }

    songs += find_starting_songs(book, show, date)
  }

  if skipped.first_where(song => not songs.has(song)) is some(unknown) {
    fail Refusal { message: "{unknown} isn't among the songs to skip" }
  }

  songs.filter(song => not skipped.has(song)) + added
}

// Works out `starting_songs`, which is for claims alone, and refuses a show that's unknown.
fn find_starting_songs(book: Logbook, show: Name, date: Date) -> List<Name> {
  if book.history.get(date) is some(:played(program))
      and program.starting_songs.get(show) is some(saved) {
    return saved
  }

  if book.printed.get(date) is some(lineup) {
    if lineup.show == show { return lineup.songs }
    if lineup.standby is some(bill) and bill.show == show { return bill.songs }
  }

  present = book.shows.get(show) else fail shows.unknown(show)
  present.songs
}

// Whatever becomes of the repertoire, a correction is accepted or refused alike, and has the same
// songs.
pub proof fn correction_ignores_repertoire(
  was: Logbook,
  now: Logbook,
  date: Date,
  show_names: [Name],
  skipped: [Name],
  added: [Name],
) {
  require only_shows_differ(was, now)
  require every show in show_names { saved_starting_songs(was, show, date) is not none }
  claim are_known(was, date, show_names, skipped) == are_known(now, date, show_names, skipped)
  claim if are_known(was, date, show_names, skipped) {
    every song: Name {
      songs_sung(was, date, show_names, skipped, added).has(song)
        == songs_sung(now, date, show_names, skipped, added).has(song)
    }
  }
}

pub fn cancel(edit book: Logbook, date: Date) -> Text {
  claim book.history.get(date) is some(:canceled) and changes_only(old book, book, date)

  record(edit book, date, :canceled)
}

pub fn forget(edit book: Logbook, date: Date) -> Text {
  claim succeeds == (old book).history.has(date)
  claim not book.history.has(date) and changes_only(old book, book, date)

  outcome = book.history.swap_remove(date)
    else fail Refusal { message: "nothing is recorded for {date}" }
  "{date} is no longer recorded as: {describe(outcome)}\n"
}

fn record(edit book: Logbook, date: Date, outcome: Outcome) -> Text {
  var reply = "{date}: {describe(outcome)}\n"
  if book.history.put(date, outcome) is some(earlier) {
    reply.add("This replaces: {describe(earlier)}\n")
  }

  reply
}

fn describe(outcome: Outcome) -> Text {
  :played(program) = outcome else return recorded_as(outcome)
  songs = if program.songs.is_empty() { "" } else { " ({program.songs.join(", ")})" }
  "{recorded_as(outcome)} {program.shows.join(", ")}{songs}"
}
