// Keeps the logbook in one JSON file.
import io
import json
import ./logbook { Logbook }

pub fn load(path: Path) -> Logbook { json.decode_saved<Logbook>(io.read(path)) }

// Saves all of a change or none of it, while other runs wait, and returns the change's reply. With
// `may_start`, it starts a new logbook if the file is missing, and says so first.
pub fn update<E>(
  path: Path,
  may_start: Bool = false,
  change: pure fn(edit Logbook) -> Text fails E,
) -> Text {
  var reply = ""
  io.update(path, contents => {
    if contents is none and not may_start { fail io.error(path, :missing) }
    var book = decode(contents)
    reply = change(edit book)
    if contents is none { reply = "Started a new logbook.\n{reply}" }
    encode(book)
  })

  reply
}

fn decode(contents: [u8]?) -> Logbook {
  if contents is some(saved) { json.decode_saved<Logbook>(saved) } else { Logbook() }
}

fn encode(book: Logbook) -> List<u8> { "{json.pretty(json.encode(book))}\n".into_bytes() }
