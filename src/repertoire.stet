// The shows that the lounge can put on.
import ./names { Name }

// A wave height.
pub type Meters = Decimal(2) where it >= 0, "a wave height can't be negative"

// A show with no `max_sea` can play in any sea.
pub data Show { songs: List<Name> = [], performers: List<Name> = [], max_sea: Meters? = none }

// A show as it's announced for one evening.
pub data Bill { show: Name, songs: List<Name> }
