// Who has had the chance to see what. It's worked out from the stays and the history each time and
// never stored, so a late entry or a correction can't leave a count out of date.
import time { Date }
import ./history { History, Item }
import ./names { Name }
import ./passengers { Group }

pub spec fn was_aboard_for(group: Group, history: History, item: Item, before: Date) -> Bool {
  any date, outcome in history {
    outcome is :played(program) and program.has(item) and group.is_aboard(date) and date < before
  }
}

pub spec fn will_be_aboard_for(group: Group, history: History, item: Item, after: Date) -> Bool {
  any date, outcome in history {
    outcome is :played(program) and program.has(item) and group.is_aboard(date) and after < date
  }
}

pub fn recognizes(group: Group, history: History, item: Item, evening: Date) -> Bool {
  claim result == was_aboard_for(group, history, item, evening)

  history.any((date, outcome) => match outcome {
    :played(program) => date < evening and group.is_aboard(date) and program.has(item)
    :canceled => false
  })
}

// Counts the people aboard on this evening to whom the item would be a repeat.
pub fn count(groups: [Group], history: History, item: Item, evening: Date) -> Int {
  claim result
    == groups.sum(
      group => if group.is_aboard(evening) and was_aboard_for(group, history, item, evening) {
        group.people
      } else {
        0
      }
    )

  // However often it has played, nobody counts twice.
  claim 0 <= result <= people_aboard(groups, evening)

  groups.sum(group => if group.is_aboard(evening) and recognizes(group, history, item, evening) {
    group.people
  } else {
    0
  })
}

fn is_due(group: Group, history: History, item: Item, evening: Date) -> Bool {
  claim result == will_be_aboard_for(group, history, item, evening)

  history.any((date, outcome) => match outcome {
    :played(program) => date > evening and group.is_aboard(date) and program.has(item)
    :canceled => false
  })
}

// Counts the people aboard on this evening who are due to see the item on a later one.
pub fn count_due(groups: [Group], history: History, item: Item, evening: Date) -> Int {
  claim result
    == groups.sum(
      group => if group.is_aboard(evening) and will_be_aboard_for(group, history, item, evening) {
        group.people
      } else {
        0
      }
    )

  groups.sum(group => if group.is_aboard(evening) and is_due(group, history, item, evening) {
    group.people
  } else {
    0
  })
}

// Names the groups that `count` counts.
pub fn counted_groups(
  groups: Map<Name, Group>,
  history: History,
  item: Item,
  evening: Date,
) -> List<Name> {
  claim every name: Name {
    result.has(name)
      == (groups.get(name) is some(group)
        and group.is_aboard(evening)
        and was_aboard_for(group, history, item, evening))
  }

  groups
    .filter((_, group) => group.is_aboard(evening) and recognizes(group, history, item, evening))
    .keys()
}

pub fn people_aboard(groups: [Group], evening: Date) -> Int {
  claim result == groups.filter(group => group.is_aboard(evening)).sum(group => group.people)

  groups.sum(group => if group.is_aboard(evening) { group.people } else { 0 })
}

// To a passenger, a canceled evening is the same as one with no record at all.
pub proof fn canceled_is_unseen(
  group: Group,
  with_cancel: History,
  without: History,
  canceled: Date,
  item: Item,
  evening: Date,
) {
  require with_cancel.get(canceled) is some(:canceled), not without.has(canceled)
  require every date: Date {
    date == canceled or with_cancel.get(date) == without.get(date)
  }

  claim recognizes(group, with_cancel, item, evening) == recognizes(group, without, item, evening)
}
