// Decides which of the due collections go out by the bank's calendar, and gives them their dates.
import time
import ./calendar { Calendar }
import ./collection { Collection, Id }
import ./history { History }

pub data Schedule {
  going: Map<Id, Collection> = Map(),  // With their bank dates.
  held: Map<Id, Collection> = Map(),   // With their own dates.
  overdue: Set<Id> = Set(),            // These are held too.
  moved: Int = 0,                      // How many are going on a date that isn't their own.
}

// A mandate's first is chosen here, since it goes by own dates, and the workers see only the bank
// dates. Those can be in another order, as each scheme has its own leads.
pub fn make(calendar: Calendar, history: History, take due: Map<Id, Collection>) -> Schedule {
  proved require every id, collection in due { collection.id == id }
  claim fails == any _, collection in due { not calendar.schemes.has(collection.scheme) }

  // Each collection goes or is held, and not both. What's held is unchanged.
  claim if succeeds {
    every id: Id {
      result.held.get(id) == if result.going.has(id) { none } else { due.get(id) }
    }
  }

  claim if succeeds { result.has_bank_dates(calendar, history, due) }
  claim if succeeds { result.had_to_hold(calendar, history, due) }
  claim if succeeds { result.has_no_second_first(history) }
  claim if succeeds { result.names_overdue(calendar, history) }

  var schedule = Schedule {}, has_first = Set<Id>()
  spec all = due
  var by_date = due.values()
  _ = take due
  by_date.sort_by(collection => collection.date)
  spec rows = by_date
  prove every row in rows { all.get(row.id) == row }
  prove every i in 0..rows.size {
    every j in 0..i { rows[j].id != rows[i].id }
  } by {
    permutation_all_pairs(rows, all.values(), (a, b) => a.id != b.id)
  }

  for at, collection in take by_date {
    invariant every id, own in schedule.held {
      own.id == id and rows[..at].has(own) and not schedule.going.has(id)
    }

    invariant every id, _ in schedule.going {
      any own in rows[..at] { own.id == id }
    }

    invariant every own in rows[..at] { schedule.going.has(own.id) or schedule.held.has(own.id) }
    invariant every _, dated in schedule.going {
      history.next_sequence(dated.mandate) == :recurring or has_first.has(dated.mandate)
    }

    invariant every mandate in has_first {
      any own in rows[..at] { own.mandate == mandate and schedule.going.has(own.id) }
    }

    invariant schedule.has_bank_dates(calendar, history, all)
    invariant schedule.had_to_hold(calendar, history, all)
    invariant schedule.has_no_second_first(history)
    invariant schedule.names_overdue(calendar, history)

    prove not schedule.going.has(collection.id) and not schedule.held.has(collection.id)
    prove every own in rows[..at] { own.date <= collection.date }
    mark = history.next_sequence(collection.mandate)
    verdict = calendar.judge(collection, mark)
    if verdict is :overdue { schedule.overdue.add(collection.id) }
    if verdict is :goes_on(date) and (mark == :recurring or has_first.add(collection.mandate)) {
      if date != collection.date { schedule.moved += 1 }
      schedule.going[collection.id] = Collection { ..collection, date }
    } else {
      schedule.held[collection.id] = collection
    }
  }

  schedule
}

// `dated` is the collection `own`, with the date that the calendar allows for how its mandate
// stands.
pub spec fn is_dated(
  calendar: Calendar,
  history: History,
  own: Collection,
  dated: Collection,
) -> Bool {
  dated == Collection { ..own, date: dated.date }
    and calendar.allows(own, history.next_sequence(own.mandate), dated.date)
}

spec fn Schedule.has_bank_dates(
  self,
  calendar: Calendar,
  history: History,
  due: Map<Id, Collection>,
) -> Bool {
  every id, dated in @going {
    due.get(id) is some(own) and is_dated(calendar, history, own, dated)
  }
}

// What the calendar allows is only held behind a first whose own date isn't later.
spec fn Schedule.had_to_hold(
  self,
  calendar: Calendar,
  history: History,
  due: Map<Id, Collection>,
) -> Bool {
  every _, own in @held {
    every date: time.Date {
      if calendar.allows(own, history.next_sequence(own.mandate), date) {
        history.next_sequence(own.mandate) == :first and any id, first in due {
          @going.has(id) and first.mandate == own.mandate and first.date <= own.date
        }
      }
    }
  }
}

// Only a recurring mandate has two collections going.
spec fn Schedule.has_no_second_first(self, history: History) -> Bool {
  every id, one in @going {
    every other_id, other in @going {
      id == other_id
        or one.mandate != other.mandate
        or history.next_sequence(one.mandate) == :recurring
    }
  }
}

spec fn Schedule.names_overdue(self, calendar: Calendar, history: History) -> Bool {
  every id: Id {
    @overdue.has(id)
      == (@held.get(id) is some(own)
        and calendar.is_overdue(own, history.next_sequence(own.mandate)))
  }
}
