// Who is aboard on which evenings.
import time { Date }

// No ship comes near this bound, which keeps totals from overflowing.
pub type People = Int where 1 <= it <= 1_000_000

pub data Stay { boards: Date, leaves: Date } where boards < leaves

// Passengers who are all aboard on the same evenings. Their stays are in order.
pub data Group { people: People, stays: List<Stay> } where stays.size > 0

// Passengers board before the evening's show, and leave before the one on their last day.
pub fn Group.is_aboard(self, evening: Date) -> Bool {
  claim result == any stay in @stays { not evening < stay.boards and evening < stay.leaves }

  @stays.any(stay => stay.boards <= evening < stay.leaves)
}

pub fn Group.last_stay(self) -> edit Stay { @stays[@stays.size - 1] }

// Moves some people to a new group, which has been aboard on the same evenings.
pub fn Group.split_off(edit self, people: People) -> Group {
  require people < @people
  claim result.people == people and result.people + @people == old @people
  claim result.stays == old @stays and @stays == old @stays

  @people -= people
  Group { people, stays: @stays }
}
