import ./collection { Record, Status }
import ./samples { sample }

// Selects after a run that sent the collection "sent", and held the collection "held".
fn select_later(listed: [Collection], status: Status = :pending) -> Intake {
  var history = History.new()
  history.add(Record { collection: sample("sent", "m"), sequence: :first, status })
  select(history, Map.of([sample("held", "m")], held => (held.id, held)), listed)
}

test "a collection that was sent is never due again, whatever became of it" {
  intake = select_later([sample("sent", "m"), sample("new", "m")], each(Status.all))
  expect intake.due.keys() == ["new"]
  expect intake.held.keys() == ["held"]
  expect intake.repeats == 1
}

test "a collection that's listed twice is due once" {
  intake = select_later([sample("new", "m"), sample("new", "m")])
  expect intake.due.keys() == ["new"]
  expect intake.repeats == 1
}

test "a held collection can be listed again with another date" {
  intake = select_later([sample("held", "m", day: 20)])
  expect intake.due.values() == [sample("held", "m", day: 20)]
  expect intake.held.is_empty()
}

test "nothing else about a held collection can change, with its date or without" {
  day = each(11, 20)
  altered = each(
    sample("held", "other", day: day),
    sample("held", "m", creditor: "other", day: day),
    sample("held", "m", day: day, scheme: "other"),
    sample("held", "m", day: day, amount_cents: 101),
  )
  expect select_later([altered]) fails IdInUse { id: "held", owner: :held }
  expect select_later([sample("held", "m"), altered]) fails IdInUse { id: "held", owner: :listed }
}

test "an id can't stand for two different collections" {
  expect select_later([sample("sent", "m", day: 20)]) fails IdInUse { id: "sent", owner: :sent }
  expect select_later([sample("held", "other")]) fails IdInUse { id: "held", owner: :held }
  expect select_later([sample("new", "m"), sample("new", "m", amount_cents: 5)]) fails IdInUse {
    id: "new",
    owner: :listed,
  }
}

test "a row is a repeat if only its date is earlier than what was sent" {
  intake = select_later([sample("sent", "m", day: each(1, 10, 11))], each(Status.all))
  expect intake.due.is_empty() and intake.repeats == 1
}

test "a row whose id was sent is refused with a later date, or with another difference" {
  row = each(
    sample("sent", "m", day: 12),
    sample("sent", "other", day: 10),
    sample("sent", "m", creditor: "other", day: 10),
    sample("sent", "m", day: 10, scheme: "other"),
    sample("sent", "m", day: 10, amount_cents: 101),
  )
  expect select_later([row]) fails IdInUse { id: "sent", owner: :sent }
}

test "what's held is listed too, unless a listed row takes its place" {
  held = Map.of([sample("a", "m"), sample("b", "m"), sample("c", "m")], each => (each.id, each))
  listed = [sample("new", "m"), sample("b", "m", day: 20)]
  expect with_held(held, listed) == [sample("a", "m"), sample("c", "m"), listed[0], listed[1]]
}
