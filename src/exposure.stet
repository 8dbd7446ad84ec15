// Who has had the chance to see what. It's worked out from the stays and the history each time and
// never stored, so a late entry or a correction can't leave a count out of date.
import time { Date }
import ./history { History, Item }
import ./names { Name }
import ./passengers { Group }

// Which side of an evening a performance is on. An earlier one makes the item a repeat, and a later
// one is what its audience is due to see.
pub type When = earlier | later

pub spec fn is_aboard_for(
  group: Group,
  history: History,
  item: Item,
  evening: Date,
  when: When,
) -> Bool {
  any date, outcome in history {
    outcome is :played(program)
      and program.has(item)
      and group.is_aboard(date)
      and if when is :earlier { date < evening } else { evening < date }
  }
}

fn sees(group: Group, history: History, item: Item, evening: Date, when: When) -> Bool {
  claim result == is_aboard_for(group, history, item, evening, when)

  history.any((date, outcome) => match outcome {
    :played(program) => when.includes(date, evening) and group.is_aboard(date) and program.has(item)
    :canceled => false
  })
}

fn When.includes(self, date: Date, evening: Date) -> Bool {
  match self {
    :earlier => date < evening
    :later => date > evening
  }
}

// Counts the people aboard on this evening to whom the item would be a repeat, or with `:later`,
// those who are due to see it on a later one.
pub fn count(
  groups: [Group],
  history: History,
  item: Item,
  evening: Date,
  when: When = :earlier,
) -> Int {
  claim result
    == groups.sum(
      group => if group.is_aboard(evening) and is_aboard_for(group, history, item, evening, when) {
        group.people
      } else {
        0
      }
    )

  // However often it has played, nobody counts twice.
  claim 0 <= result <= people_aboard(groups, evening)

  groups.sum(group => if group.is_aboard(evening) and sees(group, history, item, evening, when) {
    group.people
  } else {
    0
  })
}

// Names the groups that `count` counts as having a repeat.
pub fn counted_groups(
  groups: Map<Name, Group>,
  history: History,
  item: Item,
  evening: Date,
) -> List<Name> {
  claim every name: Name {
    result.has(name)
      == (groups.get(name) is some(group)
        and group.is_aboard(evening)
        and is_aboard_for(group, history, item, evening, :earlier))
  }

  groups
    .filter(
      (_, group) => group.is_aboard(evening) and sees(group, history, item, evening, :earlier)
    )
    .keys()
}

pub fn people_aboard(groups: [Group], evening: Date) -> Int {
  claim result == groups.filter(group => group.is_aboard(evening)).sum(group => group.people)

  groups.sum(group => if group.is_aboard(evening) { group.people } else { 0 })
}

// To a passenger, a canceled evening is the same as one with no record at all.
pub proof fn canceled_is_unseen(
  group: Group,
  with_cancel: History,
  without: History,
  canceled: Date,
  item: Item,
  evening: Date,
) {
  require with_cancel.get(canceled) is some(:canceled), not without.has(canceled)
  require every date: Date {
    date == canceled or with_cancel.get(date) == without.get(date)
  }

  claim sees(group, with_cancel, item, evening, :earlier)
    == sees(group, without, item, evening, :earlier)
}
