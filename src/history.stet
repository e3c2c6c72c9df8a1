// The mandate history: every collection that was ever sent, and what it means for the next one.
import ./collection { Id, Outcome, Record, Sequence, Status, status_after }

pub type History {
  pub readonly records: Map<Id, Record> = Map(),  // By collection id, oldest first.
  settled_counts: Map<Id, Int> = Map(),           // By mandate.
  awaiting_first: Set<Id> = Set(),                // The mandates that have a pending first.
}
  // No mandate has two pending firsts.
  claim every mandate: Id { pending_firsts(@records, mandate) <= 1 }
  // The indexes say what the records do.
  claim every id, record in @records { record.collection.id == id }
  claim every mandate: Id {
    @awaiting_first.has(mandate) == (pending_firsts(@records, mandate) > 0)
  }
  claim every mandate: Id {
    (@settled_counts.get(mandate) else 0) == settled(@records, mandate)
  }
  // What was sent is never forgotten, and keeps its details and its mark.
  claim every method {
    every id, was in old @records {
      @records.get(id) is some(now)
        and now.collection == was.collection
        and now.sequence == was.sequence
    }
  }

spec fn pending_firsts(records: Map<Id, Record>, mandate: Id) -> Int {
  records.values().count(
    record => record.collection.mandate == mandate
      and record.sequence is :first
      and record.status is :pending
  )
}

spec fn settled(records: Map<Id, Record>, mandate: Id) -> Int {
  records.values()
    .count(record => record.collection.mandate == mandate and record.status is :settled)
}

pub table Conflict | message: Str {
  repeated_id      | "another collection has this id"
  second_first     | "this mandate has a pending first already"
  unknown_id       | "no collection with this id was sent"
  contradiction    | "this result contradicts an earlier one"
}

// The status that a collection should have, whatever it has now.
pub data Correction { id: Id, status: Status }

pub data BadCorrection { id: Id, fault: Fault }

pub table Fault | message: Str {
  never_sent    | "was never sent"
  two_outcomes  | "is listed with two different outcomes"
  second_first  | "would be a second pending first on its mandate"
}

pub fn History.new() -> History {
  claim result.records.is_empty()

  History {}
}

// Copies the history out of a port that shares it.
pub fn History.snapshot(self) -> History {
  claim identical(result, self)

  self
}

// Returns how to mark the mandate's next collection, or none if that has to wait for the bank's
// answer to a pending first.
pub fn History.next_sequence(self, mandate: Id) -> Sequence? {
  claim (result == :recurring) == (settled(@records, mandate) > 0)
  claim (result == :first)
    == (settled(@records, mandate) == 0 and pending_firsts(@records, mandate) == 0)

  if (@settled_counts.get(mandate) else 0) > 0 { return :recurring }
  if @awaiting_first.has(mandate) { none } else { :first }
}

pub fn History.add(edit self, record: Record) fails Conflict {
  spec id = record.collection.id
  spec is_second_first = record.sequence is :first
    and record.status is :pending
    and pending_firsts(old @records, record.collection.mandate) > 0
  claim fails == ((old @records).has(id) or is_second_first)
  claim if fails { identical(self, old self) } else { @records.get(id) == record }
  claim every other: Id {
    other == id or @records.get(other) == (old @records).get(other)
  }

  mandate = record.collection.mandate
  if @records.has(record.collection.id) { fail Conflict.repeated_id }
  if record.sequence is :first and record.status is :pending {
    if @awaiting_first.has(mandate) { fail Conflict.second_first }
    @awaiting_first.add(mandate)
  }

  if record.status is :settled { @settled_counts.increment(mandate) }
  @records[record.collection.id] = record
}

// Takes in one of the bank's results, and returns whether it was news.
pub fn History.report(edit self, id: Id, outcome: Outcome) -> Bool {
  claim if (old @records).get(id) is some(was)
      and status_after(was.status, outcome) is some(status) {
    succeeds and @records.get(id) == Record { ..was, status } and result == (status != was.status)
  } else {
    fails and identical(self, old self)
  }

  claim every other: Id {
    other == id or @records.get(other) == (old @records).get(other)
  }

  was = copy (@records.get(id) else fail Conflict.unknown_id)
  status = status_after(was.status, outcome) else fail Conflict.contradiction
  if status == was.status { return false }

  @change_status(was, status)
  true
}

// Returns how many collections now have another status. After a failure the history has only some
// of the corrections, and shouldn't be saved.
pub fn History.correct(edit self, corrections: [Correction]) -> Int {
  statuses = statuses_by_id(corrections)
  var changed = 0

  // Answers go in before any are withdrawn, as one may free its mandate for another pending first.
  for id, status in statuses {
    if status is not :pending and @correct_one(id, status) { changed += 1 }
  }

  for id, status in statuses {
    if status is :pending and @correct_one(id, status) { changed += 1 }
  }

  changed
}

fn statuses_by_id(corrections: [Correction]) -> Map<Id, Status> {
  var statuses = Map<Id, Status>()
  for correction in corrections {
    Correction { id, status } = correction
    if statuses.get_or_insert(id, status) != status {
      fail BadCorrection { id, fault: :two_outcomes }
    }
  }

  statuses
}

// Returns whether the collection had another status.
fn History.correct_one(edit self, id: Id, status: Status) -> Bool {
  was = copy (@records.get(id) else fail BadCorrection { id, fault: :never_sent })
  if status == was.status { return false }
  if was.sequence is :first and status is :pending and @awaiting_first.has(was.collection.mandate) {
    fail BadCorrection { id, fault: :second_first }
  }

  @change_status(was, status)
  true
}

fn History.change_status(edit self, was: Record, status: Status) {
  proved require @records.get(was.collection.id) == was
  proved require not (was.sequence is :first
    and status is :pending
    and @awaiting_first.has(was.collection.mandate))

  mandate = was.collection.mandate
  if was.sequence is :first and was.status is :pending { @awaiting_first.swap_remove(mandate) }
  if was.sequence is :first and status is :pending { @awaiting_first.add(mandate) }
  if was.status is :settled { @settled_counts[mandate] -= 1 }
  if status is :settled { @settled_counts.increment(mandate) }
  @records[was.collection.id] = Record { ..was, status }
}
