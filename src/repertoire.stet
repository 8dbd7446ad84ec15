// The shows that the lounge can put on.
import ./names { Name }

// A wave height.
pub type Meters = Decimal(2) where it >= 0, "a wave height can't be negative"

// A show with no `max_sea` can play in any sea.
pub data Show { songs: List<Name> = [], performers: List<Name> = [], max_sea: Meters? = none }
