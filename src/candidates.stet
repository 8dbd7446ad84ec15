// The rules on which shows an evening may get. They're proved, and nothing that chooses among an
// evening's candidates can break them.
import time { Date }
import ./logbook { Logbook }
import ./names { Name }
import ./repertoire { Bill, Meters }
import ./standby

// A chosen show has its performers, and no entered seas beyond its limit.
pub spec fn has_no_known_obstacle(book: Logbook, date: Date, chosen: Bill?) -> Bool {
  if chosen is some(bill) { book.can_play_or_awaits_seas(bill.show, date) } else { true }
}

// The show can play, or else it could in the assumed seas, and another can be its standby.
spec fn is_eligible(book: Logbook, assumed_sea: Meters?, name: Name, date: Date) -> Bool {
  book.can_play(name, date)
    or (book.can_play_or_awaits_seas(name, date)
      and assumed_sea is some(height)
      and book.shows.get(name)?.max_sea is some(limit)
      and height <= limit
      and any other, _ in book.shows { standby.qualifies(book, other, name, date) })
}

// An evening that was played or canceled isn't planned again, and no other audience goes without a
// show that could play.
pub spec fn is_filled_if_open(
  book: Logbook,
  assumed_sea: Meters?,
  date: Date,
  chosen: Bill?,
) -> Bool {
  if book.history.has(date) { return chosen is none }
  chosen is not none
    or (every _, group in book.groups { not group.is_aboard(date) })
    or (every name, _ in book.shows { not is_eligible(book, assumed_sea, name, date) })
}

// A printed evening keeps its show and its songs for as long as that show stands, and otherwise has
// its standby's if that can play.
pub spec fn follows_printed(book: Logbook, date: Date, chosen: Bill?) -> Bool {
  printed = book.printed.get(date) else return true
  if book.history.has(date) { return true }
  if book.first_stands(printed, date) { return chosen == printed.first() }
  reserve = printed.standby else return true
  not book.can_play(reserve.show, date) or chosen == reserve
}

// A show that's newly chosen is eligible, and has an audience and its present songs.
pub spec fn is_printed_or_current(
  book: Logbook,
  assumed_sea: Meters?,
  date: Date,
  chosen: Bill?,
) -> Bool {
  bill = chosen else return true
  book.standing_bill(date) == bill
    or (is_eligible(book, assumed_sea, bill.show, date)
      and book.shows.get(bill.show)?.songs == bill.songs
      and any _, group in book.groups { group.is_aboard(date) })
}

pub spec fn is_allowed(book: Logbook, assumed_sea: Meters?, date: Date, chosen: Bill?) -> Bool {
  has_no_known_obstacle(book, date, chosen)
    and is_filled_if_open(book, assumed_sea, date, chosen)
    and follows_printed(book, date, chosen)
    and is_printed_or_current(book, assumed_sea, date, chosen)
}

// The evening isn't recorded, and either goes on with this show as printed or can be given it.
pub spec fn is_open_to(book: Logbook, assumed_sea: Meters?, show: Name, date: Date) -> Bool {
  if book.history.has(date) { return false }
  if book.standing_bill(date) is some(printed) { return printed.show == show }
  is_eligible(book, assumed_sea, show, date)
    and any _, group in book.groups { group.is_aboard(date) }
}

// The shows that the evening may get, in the repertoire's order.
pub fn for_evening(book: Logbook, assumed_sea: Meters?, date: Date) -> List<Bill> {
  claim every offered in result { is_allowed(book, assumed_sea, date, offered) }
  claim if result.is_empty() { is_allowed(book, assumed_sea, date, none) }
  claim every show: Name {
    result.any(offered => offered.show == show) == is_open_to(book, assumed_sea, show, date)
  }

  if book.history.has(date) { return [] }
  if book.standing_bill(date) is some(bill) { return [bill] }
  if not book.has_audience(date) { return [] }

  book.shows.filter_map((name, show) => if can_choose(book, assumed_sea, name, date) {
    Bill { show: name, songs: show.songs }
  } else {
    none
  })
}

fn can_choose(book: Logbook, assumed_sea: Meters?, name: Name, date: Date) -> Bool {
  claim result == is_eligible(book, assumed_sea, name, date)

  obstacle = book.obstacle(name, date) else return true
  obstacle is :unknown_sea
    and assumed_sea is some(height)
    and book.shows[name].max_sea is some(limit)
    and height <= limit
    and not standby.qualified_shows(book, name, date).is_empty()
}
