// Decides which of the listed collections a run works on, so that none is sent twice or lost.
import ./collection { Collection, Id }
import ./history { History }

pub data Intake {
  due: Map<Id, Collection>,  // What's listed and has never been sent.
  held: Map<Id, Collection>,  // What an earlier run held, and isn't listed this time.
  repeats: Int,  // How many rows were left out, as they were sent before or listed twice.
}

// The id belongs to another collection, so the row is neither new nor a harmless repeat.
pub data IdInUse { id: Id, owner: Owner }

pub table Owner | message: Str {
  sent          | "was sent with other details, and a new attempt needs a new id"
  listed        | "is listed twice, with different details"
  held          | "is held with other details, and only its date can change"
}

pub fn select(history: History, held: Map<Id, Collection>, listed: [Collection]) -> Intake {
  // Nothing that was sent is due again, and nothing is due that wasn't listed.
  claim if succeeds {
    every id, collection in result.due {
      collection.id == id and not history.records.has(id) and listed.has(collection)
    }
  }

  // Everything that's listed is due, or was sent just as it's listed.
  claim if succeeds {
    every collection in listed {
      result.due.get(collection.id) == collection
        or history.records.get(collection.id)?.collection == collection
    }
  }

  // A held collection stays held until it's listed again.
  claim if succeeds {
    every id, collection in held {
      result.held.get(id) == collection or any row in listed { row.id == id }
    }
  }

  var intake = Intake { due: Map(), held, repeats: 0 }
  for collection in listed {
    id = collection.id
    if intake.held.swap_remove(id) is some(was) and not differ_only_in_date(was, collection) {
      fail IdInUse { id, owner: :held }
    }

    if history.records.get(id) is some(sent) {
      if sent.collection != collection { fail IdInUse { id, owner: :sent } }
      intake.repeats += 1
    } else if intake.due.get(id) is some(twin) {
      if twin != collection { fail IdInUse { id, owner: :listed } }
      intake.repeats += 1
    } else {
      intake.due[id] = collection
    }
  }

  intake
}

fn differ_only_in_date(a: Collection, b: Collection) -> Bool {
  Collection { ..a, date: b.date } == b
}
