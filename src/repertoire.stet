// The shows that the lounge can put on.
import ./names { Name }

// A wave height.
pub type Meters = Decimal(2) where it >= 0, "a wave height can't be negative"

// A show with no `max_sea` can play in any sea.
pub data Show { songs: List<Name> = [], performers: List<Name> = [], max_sea: Meters? = none }

// A show with the songs that are planned or printed for it on one evening.
pub data Bill { show: Name, songs: List<Name> }

// All that's planned or printed for one evening: a show and its songs, and any standby for it. The
// first two fields repeat Bill's because they're saved, and logbooks from before there were
// standbys have just a Bill in this place.
pub data Lineup { show: Name, songs: List<Name>, standby: Bill? = none }

pub fn Lineup.of(first: Bill, standby: Bill? = none) -> Lineup {
  Lineup { show: first.show, songs: first.songs, standby }
}

pub fn Lineup.first(self) -> Bill { Bill { show: @show, songs: @songs } }

pub fn Lineup.bills(self) -> List<Bill> {
  if @standby is some(second) { [@first(), second] } else { [@first()] }
}
