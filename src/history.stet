// The mandate history: every collection that was ever sent, and what it means for the next one.
import ./collection { Id, Outcome, Record, Sequence, Status, status_after }

pub type History {
  pub readonly records: Map<Id, Record> = Map(),  // By collection id, oldest first.
  settled_counts: Map<Id, Int> = Map(),           // By mandate.
  awaiting_first: Set<Id> = Set(),                // The mandates that have a pending first.
}
  // No mandate has two pending firsts.
  claim every mandate: Id { pending_firsts(@records, mandate) <= 1 }
  // The indexes say what the records do.
  claim every id, record in @records { record.collection.id == id }
  claim every mandate: Id {
    @awaiting_first.has(mandate) == (pending_firsts(@records, mandate) > 0)
  }
  claim every mandate: Id {
    (@settled_counts.get(mandate) else 0) == settled(@records, mandate)
  }
  // What was sent is never forgotten, and keeps its details and its mark.
  claim every method {
    every id, was in old @records {
      @records.get(id) is some(now)
        and now.collection == was.collection
        and now.sequence == was.sequence
    }
  }

spec fn pending_firsts(records: Map<Id, Record>, mandate: Id) -> Int {
  records.values().count(
    record => record.collection.mandate == mandate
      and record.sequence is :first
      and record.status is :pending
  )
}

spec fn settled(records: Map<Id, Record>, mandate: Id) -> Int {
  records.values()
    .count(record => record.collection.mandate == mandate and record.status is :settled)
}

pub table Conflict | message: Str {
  repeated_id      | "another collection has this id"
  second_first     | "this mandate has a pending first already"
  unknown_id       | "no collection with this id was sent"
  contradiction    | "this result contradicts an earlier one"
}

// The status that a collection should have, whatever it has now.
pub data Correction { id: Id, status: Status }

pub data BadCorrection { id: Id, fault: Fault }

pub table Fault | message: Str {
  never_sent    | "was never sent"
  two_outcomes  | "is listed with two different outcomes"
  second_first  | "would be a second pending first on its mandate"
}

pub fn History.new() -> History {
  claim result.records.is_empty()

  History {}
}

// Copies the history out of a port that shares it.
pub fn History.snapshot(self) -> History {
  claim identical(result, self)

  self
}

// Returns how to mark the mandate's next collection, or none if that has to wait for the bank's
// answer to a pending first.
pub fn History.next_sequence(self, mandate: Id) -> Sequence? {
  claim (result == :recurring) == (settled(@records, mandate) > 0)
  claim (result == :first)
    == (settled(@records, mandate) == 0 and pending_firsts(@records, mandate) == 0)

  if (@settled_counts.get(mandate) else 0) > 0 { return :recurring }
  if @awaiting_first.has(mandate) { none } else { :first }
}

pub fn History.add(edit self, record: Record) fails Conflict {
  spec id = record.collection.id
  spec is_second_first = record.sequence is :first
    and record.status is :pending
    and pending_firsts(old @records, record.collection.mandate) > 0
  claim fails == ((old @records).has(id) or is_second_first)
  claim if fails { identical(self, old self) } else { @records.get(id) == record }
  claim every other: Id {
    other == id or @records.get(other) == (old @records).get(other)
  }

  mandate = record.collection.mandate
  if @records.has(record.collection.id) { fail Conflict.repeated_id }
  if record.sequence is :first and record.status is :pending {
    if @awaiting_first.has(mandate) { fail Conflict.second_first }
    @awaiting_first.add(mandate)
  }

  if record.status is :settled { @settled_counts.increment(mandate) }
  @records[record.collection.id] = record
}

// Takes in one of the bank's results, and returns whether it was news.
pub fn History.report(edit self, id: Id, outcome: Outcome) -> Bool {
  claim if (old @records).get(id) is some(was)
      and status_after(was.status, outcome) is some(status) {
    succeeds and @records.get(id) == Record { ..was, status } and result == (status != was.status)
  } else {
    fails and identical(self, old self)
  }

  claim every other: Id {
    other == id or @records.get(other) == (old @records).get(other)
  }

  was = copy (@records.get(id) else fail Conflict.unknown_id)
  status = status_after(was.status, outcome) else fail Conflict.contradiction
  if status == was.status { return false }

  @change_status(was, status)
  true
}

// Returns how many collections now have another status. After a failure the history has only some
// of the corrections, and shouldn't be saved.
pub fn History.correct(edit self, corrections: [Correction]) -> Int {
  claim if succeeds { @corrects(old self, corrections) }

  // It's only refused for a fault that the whole list has, in whatever order.
  claim if fails BadCorrection { id, fault } { has_fault(old @records, corrections, id, fault) }

  // Corrections that it has already, as when they're given again, change nothing.
  spec is_all_right = every each in corrections {
    (old @records).get(each.id)?.status == each.status
  }

  claim if is_all_right { succeeds and result == 0 and identical(self, old self) }

  statuses = statuses_by_id(corrections)
  var changed = 0

  // Answers go in before any are withdrawn, as one may free its mandate for another pending first.
  for id, status in statuses {
    invariant every each: Id {
      is_done = statuses.get(each) != :pending and not _rest.has(each)
      @has_taken(old self, each, if is_done { statuses.get(each) } else { none })
    }

    invariant if is_all_right { changed == 0 and identical(self, old self) }

    if status is not :pending and @correct_one(id, status) { changed += 1 }
  }

  for id, status in statuses {
    invariant every each: Id {
      is_done = statuses.get(each) != :pending or not _rest.has(each)
      @has_taken(old self, each, if is_done { statuses.get(each) } else { none })
    }

    invariant if is_all_right { changed == 0 and identical(self, old self) }

    if status is :pending and @correct_one(id, status) { changed += 1 }
  }

  changed
}

// Each listed collection has its new status, and nothing else differs.
pub spec fn History.corrects(self, before: History, corrections: [Correction]) -> Bool {
  (every each in corrections {
    before.records.get(each.id) is some(was)
      and @records.get(each.id) == Record { ..was, status: each.status }
  })
    and every id: Id {
      is_listed(corrections, id) or @records.get(id) == before.records.get(id)
    }
}

// The collection has the new status if there is one, and is otherwise as it was.
spec fn History.has_taken(self, before: History, id: Id, new_status: Status?) -> Bool {
  status = new_status else return @records.get(id) == before.records.get(id)
  before.records.get(id) is some(was) and @records.get(id) == Record { ..was, status }
}

spec fn is_listed(corrections: [Correction], id: Id) -> Bool {
  any each in corrections { each.id == id }
}

spec fn has_fault(
  records: Map<Id, Record>,
  corrections: [Correction],
  id: Id,
  fault: Fault,
) -> Bool {
  is_listed(corrections, id) and match fault {
    :never_sent => not records.has(id)
    :two_outcomes => has_two_outcomes(corrections, id)
    :second_first => records.get(id) is some(one)
      and would_be_pending_first(one, corrections)
      and any other_id, other in records {
        other_id != id
          and other.collection.mandate == one.collection.mandate
          and would_be_pending_first(other, corrections)
      }
  }
}

spec fn has_two_outcomes(corrections: [Correction], id: Id) -> Bool {
  any one in corrections {
    one.id == id and any other in corrections { other.id == id and other.status != one.status }
  }
}

spec fn would_be_pending_first(record: Record, corrections: [Correction]) -> Bool {
  record.sequence is :first
    and if is_listed(corrections, record.collection.id) {
      corrections.has(Correction { id: record.collection.id, status: :pending })
    } else {
      record.status is :pending
    }
}

fn statuses_by_id(corrections: [Correction]) -> Map<Id, Status> {
  claim if fails BadCorrection { id, fault } {
    fault is :two_outcomes and has_two_outcomes(corrections, id)
  }

  claim if succeeds {
    (every each in corrections { result.get(each.id) == each.status })
      and every id, status in result { corrections.has(Correction { id, status }) }
  }

  var statuses = Map<Id, Status>()
  for correction in corrections {
    Correction { id, status } = correction
    if statuses.get_or_insert(id, status) != status {
      fail BadCorrection { id, fault: :two_outcomes }
    }
  }

  statuses
}

// Returns whether the collection had another status.
fn History.correct_one(edit self, id: Id, status: Status) -> Bool {
  claim if succeeds {
    @has_taken(old self, id, status) and result == ((old @records).get(id)?.status != status)
  }

  claim if fails or not result { identical(self, old self) }
  claim every other: Id {
    other == id or @records.get(other) == (old @records).get(other)
  }

  claim if fails BadCorrection { id: named, fault } {
    named == id
      and if @records.get(id) is some(was) {
        fault is :second_first
          and was.sequence is :first
          and status is :pending
          and was.status != status
          and any _, other in @records {
            other.collection.mandate == was.collection.mandate
              and other.sequence is :first
              and other.status is :pending
          }
      } else {
        fault is :never_sent
      }
  }

  was = copy (@records.get(id) else fail BadCorrection { id, fault: :never_sent })
  if status == was.status { return false }
  if was.sequence is :first and status is :pending and @awaiting_first.has(was.collection.mandate) {
    fail BadCorrection { id, fault: :second_first }
  }

  @change_status(was, status)
  true
}

fn History.change_status(edit self, was: Record, status: Status) {
  proved require @records.get(was.collection.id) == was
  proved require not (was.sequence is :first
    and status is :pending
    and @awaiting_first.has(was.collection.mandate))

  mandate = was.collection.mandate
  if was.sequence is :first and was.status is :pending { @awaiting_first.swap_remove(mandate) }
  if was.sequence is :first and status is :pending { @awaiting_first.add(mandate) }
  if was.status is :settled { @settled_counts[mandate] -= 1 }
  if status is :settled { @settled_counts.increment(mandate) }
  @records[was.collection.id] = Record { ..was, status }
}
