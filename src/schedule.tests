import ./calendar { Scheme }
import ./collection { Record }
import ./samples { january, sample }

// On Thursday the 7th, when "known" has a settled first, and "waiting" has a pending one. A first
// can go on the 14th at the earliest in core, and on the 8th in b2b.
fn schedule_of(due: [Collection]) -> Schedule {
  var history = History.new()
  history.add(Record { collection: sample("k", "known"), sequence: :first, status: :settled })
  history.add(Record { collection: sample("w", "waiting"), sequence: :first, status: :pending })
  core = Scheme { scheme: "core", first_lead: 5, recurring_lead: 2, max_ahead: 14, max_late: 10 }
  b2b = Scheme { ..core, scheme: "b2b", first_lead: 1, max_ahead: 1 }
  schemes = Map.of([core, b2b], each => (each.scheme, each))
  make(Calendar.new(january(7), schemes, []), history, Map.of(due, each => (each.id, each)))
}

test "what goes out has its bank date, and what's held keeps its own" {
  (far, late, behind) = (
    sample("far", "known", day: 23),
    sample("late", "new", day: 3),
    sample("behind", "waiting", day: 2),
  )
  made =
    schedule_of([sample("a", "known", day: 11), sample("b", "known", day: 9), far, late, behind])
  expect made.going.values() == [sample("b", "known", day: 11), sample("a", "known", day: 11)]
  expect made.held.values() == [behind, late, far]
  expect made.overdue.keys() == ["late"]
  expect made.moved == 1
}

test "the earliest own date gets the first, even if another's bank date is earlier" {
  quick = sample("quick", "new", day: 8, scheme: "b2b")
  made = schedule_of([quick, sample("slow", "new", day: 7)])
  expect made.going.values() == [sample("slow", "new", day: 14)]
  expect made.held.values() == [quick]
  expect made.moved == 1
}

test "what's overdue or too far ahead doesn't compete for the first" {
  earlier = each(sample("late", "new", day: 3), sample("far", "new", day: 11, scheme: "b2b"))
  made = schedule_of([earlier, sample("a", "new", day: 15)])
  expect made.going.keys() == ["a"]
  expect made.held.values() == [earlier]
}

test "a tie goes to the one that's listed first, and the other isn't counted as moved" {
  made = schedule_of([sample("z", "new", "pool", day: 9), sample("a", "new", "gym", day: 9)])
  expect made.going.keys() == ["z"]
  expect made.moved == 1
}
