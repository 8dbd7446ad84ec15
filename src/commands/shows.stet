// The commands that keep the repertoire.
import cli
import /src/logbook { Logbook, only_shows_differ }
import /src/names { Name, NewName, Speller }
import /src/repertoire { Meters, Show }
import ./wording { Refusal, meters }

pub data ShowOptions {
  songs: List<NewName>,       // a song in the show
  performers: List<NewName>,  // someone the show can't go on without
  max_sea: Meters?,           // the highest waves that it can play in
  replace: Bool,              // change the given parts of the show that has this name
  no_songs: Bool,             // with --replace, clear its songs
  no_performers: Bool,        // with --replace, clear its performers
  any_sea: Bool,              // with --replace, clear its limit
}
  where songs.is_empty() or not no_songs, "--no-songs can't go with --song",
    performers.is_empty() or not no_performers, "--no-performers can't go with --performer",
    max_sea is none or not any_sea, "--any-sea can't go with --max-sea"

pub ShowOptions is cli.Cli {
  songs as "-s --song SONG"
  performers as "-p --performer NAME"
  max_sea as "--max-sea METERS"
}

// Nothing in the logbook has changed but this show.
spec fn changes_only(was: Logbook, now: Logbook, name: Name) -> Bool {
  only_shows_differ(was, now) and every other: Name {
    other == name or now.shows.get(other) == was.shows.get(other)
  }
}

spec fn is_as_asked(
  was: [Name],
  now: [Name],
  given: [Name],
  is_cleared: Bool,
  known: Speller,
) -> Bool {
  if is_cleared { return now.is_empty() }
  if given.is_empty() { now == was } else { now == known.spell_all(given) }
}

pub fn add(edit book: Logbook, typed: Name, options: ShowOptions) -> Text {
  spec named = (old book).show_names().spell(typed)
  claim succeeds == (options.replace == (old book).shows.has(named))
  claim changes_only(old book, book, named)

  // Replacing never adds a show, and adding never replaces one.
  claim every show: Name {
    if options.replace { book.shows.has(show) == (old book).shows.has(show) }
  }

  claim every show, was in (old book).shows { options.replace or book.shows.get(show) == was }

  // Each part is as it was given or cleared, or else as it was. A new show starts with none.
  spec earlier = (old book).shows.get(named) else Show {}
  claim if succeeds {
    book.shows.get(named) is some(now)
      and is_as_asked(
        earlier.songs,
        now.songs,
        options.songs,
        options.no_songs,
        (old book).song_names(),
      )
      and is_as_asked(
        earlier.performers,
        now.performers,
        options.performers,
        options.no_performers,
        (old book).performer_names(),
      )
      and now.max_sea == if options.any_sea { none } else { options.max_sea else earlier.max_sea }
  }

  name = book.show_names().spell(typed)
  if options.replace and not book.shows.has(name) { fail unknown(name) }
  if book.shows.has(name) and not options.replace {
    fail Refusal { message: "there's already a show called {name}. To change it, add --replace" }
  }

  var show = book.shows.get(name) else Show {}
  if options.no_songs { show.songs = [] }
  if options.no_performers { show.performers = [] }
  if options.any_sea { show.max_sea = none }

  if not options.songs.is_empty() { show.songs = book.song_names().spell_all(options.songs) }
  if not options.performers.is_empty() {
    show.performers = book.performer_names().spell_all(options.performers)
  }

  if options.max_sea is some(limit) { show.max_sea = limit }
  book.shows[name] = show
  describe(name, show)
}

pub fn retire(edit book: Logbook, typed: Name) -> Text {
  spec named = (old book).show_names().spell(typed)
  claim succeeds == (old book).shows.has(named)
  claim changes_only(old book, book, named) and not book.shows.has(named)

  name = book.show_names().spell(typed)
  if not book.shows.has(name) { fail unknown(name) }
  book.shows.retain((other, _) => other != name)
  "{name} is out of the repertoire.\n"
}

pub fn list(book: Logbook) -> Text {
  if book.shows.is_empty() { return "There are no shows.\n" }
  book.shows.map((name, show) => describe(name, show)).join("")
}

pub fn unknown(name: Name) -> Refusal { Refusal { message: "there's no show called {name}" } }

fn describe(name: Name, show: Show) -> Text {
  seas = if show.max_sea is some(limit) { "seas up to {meters(limit)}" } else { "any sea" }
  var text = "{name} ({seas})\n"
  if not show.performers.is_empty() { text.add("  Performers: {show.performers.join(", ")}\n") }
  if not show.songs.is_empty() { text.add("  Songs: {show.songs.join(", ")}\n") }
  text
}
