// Decides which of the listed collections a run works on, so that none is sent twice or lost.
import ./collection { Collection, Id }
import ./history { History }

pub data Intake {
  due: Map<Id, Collection>,  // What's listed and has never been sent.
  held: Map<Id, Collection>,  // What an earlier run held, and isn't listed this time.
  repeats: Int,  // How many rows were left out, as they were sent before or listed twice.
}

// The id belongs to another collection, so the row is neither new nor a harmless repeat.
pub data IdInUse { id: Id, owner: Owner }

pub IdInUse is Shown {
  fn text(self) -> Text { "collection {@id} {@owner.message}" }
}

pub table Owner | message: Str {
  sent          | "was sent with other details, and a new attempt needs a new id"
  listed        | "is listed twice, with different details"
  held          | "is held with other details, and only its date can change"
}

// Lists the held collections too, but for those whose place a listed row takes.
pub fn with_held(held: Map<Id, Collection>, take listed: List<Collection>) -> List<Collection> {
  proved require every id, collection in held { collection.id == id }
  claim every collection: Collection { result.has(collection) == is_due(held, listed, collection) }

  ids = Set.of(listed.map(row => row.id))
  held.values().filter(collection => not ids.has(collection.id)) + listed
}

pub spec fn is_due(
  held: Map<Id, Collection>,
  listed: [Collection],
  collection: Collection,
) -> Bool {
  listed.has(collection)
    or (held.get(collection.id) == collection and every row in listed { row.id != collection.id })
}

pub fn select(history: History, held: Map<Id, Collection>, listed: [Collection]) -> Intake {
  // Nothing that was sent is due again, and nothing is due that wasn't listed.
  claim if succeeds {
    every id, collection in result.due {
      collection.id == id and not history.records.has(id) and listed.has(collection)
    }
  }

  // Everything that's listed is due, or was sent before.
  claim if succeeds {
    every collection in listed {
      result.due.get(collection.id) == collection
        or (history.records.get(collection.id) is some(sent)
          and was_sent_as(collection, sent.collection))
    }
  }

  // Only a held collection's date can change.
  claim if succeeds {
    every row in listed { not alters_held(held, row) }
  }

  // Nothing is refused unless its id belongs to another collection.
  claim if fails {
    any row in listed {
      alters_held(held, row)
        or (history.records.get(row.id) is some(sent) and not was_sent_as(row, sent.collection))
        or any other in listed { other.id == row.id and other != row }
    }
  }

  // Each row is due or is counted as a repeat.
  claim if succeeds { result.due.size + result.repeats == listed.size }

  // A held collection stays held until it's listed again, and no longer.
  claim if succeeds {
    every id, collection in held {
      result.held.get(id) == collection or any row in listed { row.id == id }
    }
  }

  claim if succeeds {
    every id, collection in result.held {
      held.get(id) == collection and every row in listed { row.id != id }
    }
  }

  var intake = Intake { due: Map(), held, repeats: 0 }
  for at, collection in listed {
    invariant every id, was in held {
      intake.held.get(id) == was or any row in listed[..at] { row.id == id }
    }

    invariant every row in listed[..at] {
      if history.records.get(row.id) is some(sent) {
        was_sent_as(row, sent.collection)
      } else {
        intake.due.get(row.id) == row
      }
    }

    invariant every row in listed[..at] { not alters_held(held, row) }

    id = collection.id
    if intake.held.swap_remove(id) is some(was) and not differ_only_in_date(was, collection) {
      fail IdInUse { id, owner: :held }
    }

    if history.records.get(id) is some(sent) {
      // A build by the calendar may have sent it with a later date than its own.
      if collection.date > sent.collection.date
          or not differ_only_in_date(collection, sent.collection) {
        fail IdInUse { id, owner: :sent }
      }

      intake.repeats += 1
    } else if intake.due.get(id) is some(twin) {
      if twin != collection { fail IdInUse { id, owner: :listed } }
      intake.repeats += 1
    } else {
      intake.due[id] = collection
    }

    prove every row in listed[..at] {
      if row.id == id { row == collection or history.records.has(id) }
    }

    prove not alters_held(held, collection)
  }

  intake
}

pub spec fn was_sent_as(row: Collection, sent: Collection) -> Bool {
  Collection { ..row, date: sent.date } == sent and row.date <= sent.date
}

spec fn alters_held(held: Map<Id, Collection>, row: Collection) -> Bool {
  held.get(row.id) is some(was)
    and (was.id, was.mandate, was.creditor, was.scheme, was.amount_cents)
      != (row.id, row.mandate, row.creditor, row.scheme, row.amount_cents)
}

fn differ_only_in_date(a: Collection, b: Collection) -> Bool {
  Collection { ..a, date: b.date } == b
}
