// Decides which of the due collections go out by the bank's calendar, and gives them their dates.
import ./calendar { Calendar }
import ./collection { Collection, Id }
import ./history { History }

pub data Schedule {
  going: Map<Id, Collection> = Map(),  // With their bank dates.
  held: Map<Id, Collection> = Map(),   // With their own dates.
  overdue: Set<Id> = Set(),            // These are held too.
  moved: Int = 0,                      // How many are going on a date that isn't their own.
}

// A mandate's first is chosen here, since it goes by own dates, and the workers see only the bank
// dates. Those can be in another order, as each scheme has its own leads.
pub fn make(calendar: Calendar, history: History, take due: Map<Id, Collection>) -> Schedule {
  var schedule = Schedule {}, has_first = Set<Id>()
  var by_date = due.values()
  _ = take due
  by_date.sort_by(collection => collection.date)
  for collection in take by_date {
    mark = history.next_sequence(collection.mandate)
    verdict = calendar.judge(collection, mark)
    if verdict is :overdue { schedule.overdue.add(collection.id) }
    if verdict is :goes_on(date) and (mark == :recurring or has_first.add(collection.mandate)) {
      if date != collection.date { schedule.moved += 1 }
      schedule.going[collection.id] = Collection { ..collection, date }
    } else {
      schedule.held[collection.id] = collection
    }
  }

  schedule
}
