// Decides which of an evening's candidates to put on, by searching it together with the evenings
// that follow. Nothing here is proved. It only picks among the candidates, so a slip can cost
// repeats but can't break a rule.
import time { Date }
import ./candidates
import ./dates { Span }
import ./history { History, Program }
import ./logbook { Logbook }
import ./repertoire { Meters }
import ./schedule { Evening }
import ./search

// The search looks at least this many days ahead, however few were asked for, so that it can save a
// show for a storm. Only the first days of its answer are kept, since the last had no such view.
const days_searched = 14
const days_kept = 7

// For each evening, a position among its options.
pub type Picks = Map<Date, Int>

// What's known when a plan reaches `tonight`, an evening that has candidates.
pub data Outlook {
  book: read Logbook,
  asked: Span,
  assumed_sea: Meters?,
  expected: read History,  // This includes the shows that the plan has chosen so far.
  tonight: Date,
}

// Returns the position of tonight's show among its candidates. `kept` carries a search's picks from
// one evening to the next, so that most evenings need no search of their own.
pub fn Outlook.pick(self, edit kept: Picks) -> Int {
  ahead = @evenings()
  if not kept.has(@tonight) { kept = @picks_to_keep(@search(ahead)) }
  pick = @without_holding_back(kept[@tonight], ahead)

  // The later picks were made to follow the show that tonight was going to have.
  if pick != kept[@tonight] { kept = Map.of_pairs([(@tonight, pick)]) }
  pick
}

// The later evenings that a search may save a show for.
type Reach = every_evening | forecast_or_asked

// Unentered seas rule out as much as a storm would. If an evening with entered seas saved shows for
// them, it would put those shows off forever, since the forecast moves on each day. So it does that
// only for evenings that are being filled now as well.
fn Outlook.reach_from(self, date: Date) -> Reach {
  if @book.conditions.has_sea(date) { :forecast_or_asked } else { :every_evening }
}

fn Outlook.may_save_for(self, date: Date) -> Bool {
  match @reach_from(@tonight) {
    :every_evening => true
    :forecast_or_asked => @book.conditions.has_sea(date) or @asked.has(date)
  }
}

// An evening with another reach than tonight's needs a search of its own.
fn Outlook.picks_to_keep(self, picks: Picks) -> Picks {
  picks.filter(
    (date, _) => 0 <= time.days_between(@tonight, date) < days_kept
      and @reach_from(date) == @reach_from(@tonight)
  )
}

// Tonight and the later evenings to search with it, each with the programs that it could have.
fn Outlook.evenings(self) -> List<Evening> {
  var evenings = List<Evening>()
  for days in 0..@days_in_view() {
    date = @tonight.plus_days(days) else break
    if @expected.get(date) is some(:played(program)) {
      evenings.push(Evening { date, options: [program] })
    } else if @may_save_for(date) {
      options = candidates.for_evening(@book, @assumed_sea, date).map(bill => Program.of(bill))
      if not options.is_empty() { evenings.push(Evening { date, options }) }
    }
  }

  evenings
}

// Past `days_searched`, a search goes on through the dates asked for, until everyone who has
// boarded by then has left. That bound keeps a season of short stays quick to plan.
fn Outlook.days_in_view(self) -> Int {
  var days = days_searched
  for _, group in @book.groups {
    if time.days_between(@tonight, group.stays[0].boards) >= days_searched { continue }
    aboard = time.days_between(@tonight, group.last_stay().leaves)
    days = max(days, min(aboard, time.days_between(@tonight, @asked.last) + 1))
  }

  days
}

// Picks an option for each of these evenings, so that their passengers see few repeats.
fn Outlook.search(self, ahead: [Evening]) -> Picks {
  groups =
    @book.groups.values().filter(group => ahead.any(evening => group.is_aboard(evening.date)))

  // Whatever else these passengers have seen or are due to see counts too, however far off it is.
  var evenings = copy ahead
  listed = Set.of(ahead.map(evening => evening.date))
  for date, outcome in @expected {
    :played(program) = outcome else continue
    if not listed.has(date) and groups.any(group => group.is_aboard(date)) {
      evenings.push(Evening { date, options: [program] })
    }
  }

  evenings.sort_by(evening => evening.date)
  var picks = Picks()
  for at, pick in search.choose(groups, evenings) { picks[evenings[at].date] = pick }
  picks
}

// A later evening looks short of shows while only some of its performers are entered, so the search
// may hold a fresh show back for it. This searches again as if tonight's performers stayed on, and
// returns whichever of the two picks is better for tonight. It's no use to suppose so from the
// start, since a guest's show could then be put off until they've gone.
fn Outlook.without_holding_back(self, pick: Int, ahead: [Evening]) -> Int {
  options = ahead[0].options
  widened = @if_performers_stay(ahead)
  if widened == ahead or @is_best_for_tonight(options[pick], options) { return pick }

  other = @search(widened)[@tonight]
  if @is_best_for_tonight(options[pick], [options[other]]) { pick } else { other }
}

// The same evenings, with the options that they'd have if tonight's performers stayed on.
fn Outlook.if_performers_stay(self, ahead: [Evening]) -> List<Evening> {
  dates = ahead.map(evening => evening.date)
  var supposed = copy @book
  supposed.conditions.suppose_performers_stay(Span { first: @tonight, last: dates[dates.size - 1] })
  Outlook { ..self, book: supposed }.evenings().filter(evening => dates.has(evening.date))
}

// Whether no rival would be better, if tonight were the only evening left to fill.
fn Outlook.is_best_for_tonight(self, program: Program, rivals: [Program]) -> Bool {
  @search([Evening { date: @tonight, options: [program] + rivals }])[@tonight] == 0
}
