// One pick for each evening, and what those picks cost. The search tries very many small changes,
// so a change scores again only the items that it touches.
//
// An evening's options are the programs that it could have, and its pick is a position among them.
// Items and programs also have ids, which are the same on every evening and are quick to compare.
import time { Date }
import ./history { Item, Program }
import ./passengers { Group }

// The cost of one passenger's knowing a show. It's large so that songs can have shares of it.
const point = 1000

// An evening that's already settled has just one option.
pub data Evening { date: Date, options: List<Program> } where options.size > 0

// Lower is better, and each field only breaks a tie in those above it.
pub data Cost {
  repeats: Int = 0,

  // Favors putting repeats off, since a later evening may get more options before it comes.
  earliness: Int = 0,

  // Favors long gaps, or else one show could run every night once all have been seen.
  closeness: Int = 0,
}

pub Cost is Ordered

// A part of the cost, before it's weighed by its evening's place.
data Tally { repeats: Int = 0, closeness: Int = 0 }

fn Tally.add(edit self, people: Int, days_since: Int) {
  @repeats += people * point
  @closeness += people * point / days_since
}

fn Tally.exchange(edit self, was: Tally, now: Tally) {
  @repeats += now.repeats - was.repeats
  @closeness += now.closeness - was.closeness
}

// A group, with the slots that it's aboard for.
data Party { people: Int, is_aboard: List<Bool> }

// A program, as the ids of its items.
data ItemIds { shows: List<Int>, songs: List<Int> }

type ItemKind = show | song
type Change = add | remove

// An evening, ready to be scored.
data Slot {
  day: Int,
  program_ids: List<Int>,  // For each of its options.

  // For each earlier slot, the cost of an item that played then, to those who are aboard for both.
  overlaps: List<Tally>,

  // Those who miss this slot between two that they're aboard for.
  ashore: List<Party>,
}

// One item's playing in one slot, and what it costs that the audience knows it by then.
data Showing { slot: Int, tally: Tally }

// What a slot's shows and songs add up to, and what that has added to the schedule's cost.
data Score { shows: Tally = Tally {}, songs: Tally = Tally {}, charged: Tally = Tally {} }

pub type Schedule {
  pub readonly picks: List<Int>,
  pub readonly cost: Cost,
  start: Int,
  programs: List<ItemIds>,  // By id.
  slots: List<Slot>,
  scores: List<Score>,
  showings: List<List<Showing>>,  // For each item, in order of slot.
}

// Starts with each evening's first option. The evenings have to be in order of date. Those before
// `start` cost nothing, and only count as seen.
pub fn Schedule.new(groups: [Group], evenings: [Evening], start: Int) -> Schedule {
  parties = groups.map(group => Party {
    people: group.people,
    is_aboard: evenings.map(evening => group.is_aboard(evening.date)),
  })

  var items = Map<Item, Int>(), programs = Map<ItemIds, Int>(), slots = List<Slot>()
  for at, evening in evenings {
    options = evening.options.map(program => ItemIds {
      shows: Set.of(program.shows).map(name => id_of(edit items, :show(name))),
      songs: Set.of(program.songs).map(name => id_of(edit items, :song(name))),
    })

    day = evening.date.day_number()
    audience = parties.filter(party => party.is_aboard[at])
    slots.push(Slot {
      day,
      program_ids: options.map(program => id_of(edit programs, program)),
      overlaps: List.filled_by(
        if at < start { 0 } else { at },
        earlier => overlap(audience, earlier, day - slots[earlier].day),
      ),
      ashore: parties.filter(party => party.is_ashore(at)),
    })
  }

  var schedule = Schedule {
    picks: List.filled(evenings.size, 0),
    cost: Cost {},
    start,
    programs: programs.keys(),
    slots,
    scores: List.filled(evenings.size, Score {}),
    showings: List.filled(items.size, List<Showing>()),
  }

  for at in 0..evenings.size { schedule.mark(at, :add) }
  schedule
}

fn overlap(audience: [Party], earlier: Int, days_since: Int) -> Tally {
  var tally = Tally {}
  for party in audience {
    if party.is_aboard[earlier] { tally.add(party.people, days_since) }
  }

  tally
}

fn Party.is_ashore(self, at: Int) -> Bool {
  not @is_aboard[at] and @is_aboard[..at].has(true) and @is_aboard[at..].has(true)
}

fn id_of<K: Key + Copy>(edit ids: Map<K, Int>, take key: K) -> Int {
  ids.get_or_insert(key, ids.size)
}

// The id of each of this evening's options.
pub fn Schedule.program_ids(self, at: Int) -> [Int] { @slots[at].program_ids }

// The id of the option that this evening has now.
pub fn Schedule.program_id(self, at: Int) -> Int { @slots[at].program_ids[@picks[at]] }

pub fn Schedule.set(edit self, at: Int, pick: Int) {
  if pick == @picks[at] { return }
  @mark(at, :remove)
  @picks[at] = pick
  @mark(at, :add)
}

// Adds or removes the showings of this slot's pick.
fn Schedule.mark(edit self, at: Int, change: Change) {
  id = @program_id(at)
  for index in 0..@programs[id].shows.size {
    @mark_item(@programs[id].shows[index], :show, at, change)
  }

  for index in 0..@programs[id].songs.size {
    @mark_item(@programs[id].songs[index], :song, at, change)
  }

  @charge(at)
}

fn Schedule.mark_item(edit self, item: Int, kind: ItemKind, at: Int, change: Change) {
  // Most showings are in the past, so a search from the end beats a binary one.
  position =
    @showings[item].find_last_where(showing => showing.slot < at).map(last => last + 1) else 0
  if change is :add {
    @showings[item].insert(position, Showing { slot: at, tally: Tally {} })
  } else {
    removed = @showings[item].remove(position)
    @scores[at].part(kind).exchange(removed.tally, Tally {})
  }

  for index in position..@showings[item].size {
    was = @showings[item][index]
    now = @recall(was.slot, @showings[item][..index])
    @showings[item][index].tally = now
    @scores[was.slot].part(kind).exchange(was.tally, now)
    if was.slot == at { continue }
    @charge(was.slot)

    // The change can only matter further on to those who miss this showing.
    if @slots[was.slot].ashore.is_empty() { break }
  }
}

fn Score.part(self, kind: ItemKind) -> edit Tally {
  match kind {
    :show => @shows
    :song => @songs
  }
}

// A point for each passenger in this slot who was aboard for one of these earlier showings.
fn Schedule.recall(self, at: Int, earlier: [Showing]) -> Tally {
  latest = earlier.last() else return Tally {}
  if at < @start { return Tally {} }

  // Anyone else who missed the latest one hadn't boarded yet.
  var tally = @slots[at].overlaps[latest.slot]
  for party in @slots[latest.slot].ashore {
    if party.is_aboard[at]
        and earlier.last_where(showing => party.is_aboard[showing.slot]) is some(seen) {
      tally.add(party.people, @slots[at].day - @slots[seen.slot].day)
    }
  }

  tally
}

// Brings the cost up to date with this slot's score.
fn Schedule.charge(edit self, at: Int) {
  program = @programs[@program_id(at)]
  edit score = @scores[at]
  shows = share(score.shows, program.shows.size)

  // A show without songs stands in for them, or it would be the cheapest one to repeat.
  songs = if program.songs.is_empty() { shows } else { share(score.songs, program.songs.size) }
  due = Tally {
    repeats: shows.repeats + songs.repeats,
    closeness: shows.closeness + songs.closeness,
  }

  was = replace(edit score.charged, due)
  @cost.repeats += due.repeats - was.repeats
  @cost.earliness += (due.repeats - was.repeats) * (@slots.size - at)
  @cost.closeness += due.closeness - was.closeness
}

// Up to a point for each passenger, by the share of these items that they know.
fn share(total: Tally, item_count: Size) -> Tally {
  if item_count == 0 { return Tally {} }
  Tally { repeats: total.repeats / item_count, closeness: total.closeness / item_count }
}
