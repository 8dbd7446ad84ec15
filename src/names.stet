// The names of shows, songs, performers and groups.
import unicode

pub type Name = Text where is_name(it), "a name can't be blank or hold control characters"

fn is_name(text: Str) -> Bool {
  not unicode.trim(text).is_empty() and not text.char_list().any(char => char.is_unsafe_to_print())
}

// A name that's being given to something. A logbook may already hold an invisible one, so that's
// still a Name.
pub type NewName = Name where not look(it).is_empty(), "a name can't be invisible"

// What a reader sees of a name, apart from its case and the width of its spaces.
fn look(name: Str) -> Text {
  visible = unicode.split_where(name, unicode.is_default_ignorable).join("")
  unicode.name_key(unicode.words(visible).join(" "))
}

// The same, with its curly quotes made straight.
fn plain_look(name: Str) -> Text {
  look(name).replace("‘", "'").replace("’", "'").replace("“", `"`).replace("”", `"`)
}

// Gives each typed name the spelling that the logbook already has for it. Every name passes through
// here on its way in, so the rest of the program can compare names with `==`.
pub type Speller {
  by_key: Map<Text, Name>,
  by_look: Map<Text, Name>,
  by_plain_look: Map<Text, Name>,
}

pub fn Speller.new(known: [Name]) -> Speller {
  distinct_names = Set.of(known).keys()
  Speller {
    by_key: Map.of(distinct_names, name => (unicode.name_key(name), name)),
    by_look: Map.of(distinct_names, name => (look(name), name)),
    by_plain_look: Map.of(distinct_names, name => (plain_look(name), name)),
  }
}

// A logbook may already hold two names that look alike, so the closer match comes first.
fn Speller.find(self, typed: Name) -> Name? {
  @by_key.get(unicode.name_key(typed))
    else @by_look.get(look(typed))
    else @by_plain_look.get(plain_look(typed))
}

pub fn Speller.spell(self, typed: Name) -> Name { @find(typed) else unicode.trim(typed) }

// A name that's typed twice is kept once.
pub fn Speller.spell_all(self, typed: [Name]) -> List<Name> {
  // No name is made up, and one is left out only for another way of typing it.
  claim every kept in result {
    any name in typed { kept == @spell(name) }
  }

  claim every name in typed {
    any alike in typed {
      plain_look(alike) == plain_look(name) and result.has(@spell(alike))
    }
  }

  // A name that the logbook has is never left out for one that looks like it.
  claim every name in typed {
    if @find(name) is some(known) { result.has(known) }
  }

  var looks = Set<Text>(), spelled = List<Name>()
  for at, name in typed {
    invariant every key in looks {
      any alike in typed { plain_look(alike) == key and spelled.has(@spell(alike)) }
    }

    invariant every done in typed[..at] { looks.has(plain_look(done)) }
    invariant every done in typed[..at] {
      if @find(done) is some(known) { spelled.has(known) }
    }

    if looks.add(plain_look(name)) {
      spelled.push(@spell(name))
    } else if @find(name) is some(known) {
      spelled.push_unique(known)
    }
  }

  spelled
}

test "a known name keeps its spelling, whatever the case, padding or form of its accents" {
  expect Speller(["Café"]).spell(" CAFE\u{301} ") == "Café"
  expect Speller(["Café"]).spell(" Cafe ") == "Cafe"
}

// What pasted text can hold without showing it.
table Hidden       | text: Str {
  nothing          | ""
  zero_width_space | "\u{200b}"
  joiner           | "\u{200d}"
  word_joiner      | "\u{2060}"
  soft_hyphen      | "\u{ad}"
  byte_order_mark  | "\u{feff}"
  emoji_style      | "\u{fe0f}"
}

table Space | text: Str {
  plain     | " "
  doubled   | "  "
  no_break  | "\u{a0}"
  narrow    | "\u{202f}"
  wide      | "\u{3000}"
}

test "names that read the same are one name" (hidden: [Hidden; 7], spaces: [Space; 3]) {
  var pasted = ""
  for at, piece in [spaces[0].text, "Cafe", "\u{301}", spaces[1].text, "So", "ng", spaces[2].text] {
    pasted.add("{hidden[at].text}{piece}")
  }

  expect Speller(["Café Song"]).spell(pasted) == "Café Song"
  expect Speller([pasted]).spell("Café Song") == pasted
  expect Speller([]).spell_all(["Café Song", pasted, "CaféSong"]) == ["Café Song", "CaféSong"]
}

table Quote    | text: Str | is_double: Bool {
  single       | "'"       | false
  left_single  | "‘"       | false
  right_single | "’"       | false
  double       | `"`       | true
  left_double  | "“"       | true
  right_double | "”"       | true
}

test "quotes match whichever way they curl, and other punctuation counts" {
  (a, b) = (each(Quote.all), each(Quote.all))
  first = "Rock {a.text}n{a.text} Roll"
  second = "ROCK {b.text}n{a.text} Roll"
  are_alike = a.is_double == b.is_double
  expect Speller([first]).spell(second) == if are_alike { first } else { second }
  expect Speller([]).spell_all([first, second]) == if are_alike { [first] } else { [first, second] }

  other = first.replace(a.text, each("", "`", "´", "′", "„", ",", "''"))
  expect Speller([first]).spell(other) == other
}

data Variant { quote: Quote, space: Space, hidden: Hidden }

fn Variant.name(self) -> Name { "Don{@quote.text}t{@space.text}Stop{@hidden.text}" }

test "names that were saved apart stay apart, however alike they look" (variants: List<Variant>) {
  saved = Set.of(variants.map(variant => variant.name())).keys()
  expect Speller(saved).spell_all(saved + saved) == saved
}

test "a name's quotes choose between two that were saved apart" {
  saved: List<Name> = ["Don't Stop", "Don’t Stop"]
  name = each(saved)
  expect Speller(saved).spell(name.replace(" ", each(Space.all).text)) == name
}

expect Speller(["Ana"]).spell_all(["Bo", "ana", "BO"]) == ["Bo", "Ana"]
expect not is_name(each("", " ", "a\nb", "\u{1b}[0m"))
