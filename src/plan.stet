// Works out all that one build has to save, so that no due collection is lost or sent twice.
import ./calendar { Calendar }
import ./collection { Collection, Id }
import ./history { History }
import ./intake { Intake, is_due }
import ./schedule { Schedule, is_dated }
import ./workers { BuiltFile, WorkerCount, times_filed }

pub data Plan {
  history: History,        // With the files' collections added as pending.
  held: List<Collection>,  // All that waits, from this run or an earlier one.
  files: List<BuiltFile>,
  repeats: Int,       // How many rows were left out, as they were sent before or listed twice.
  moved: Int,         // How many entries have a bank date that isn't their own.
  overdue: List<Id>,  // In the order of `held`.
}

// With a calendar, what's held is due too, and what goes out has its bank date.
pub fn make(
  take history: History,
  earlier_held: Map<Id, Collection>,
  take listed: List<Collection>,
  calendar: Calendar?,
  worker_count: WorkerCount,
) -> Plan {
  proved require every id, collection in earlier_held { collection.id == id }

  // Whatever is listed was sent before, or else is in one file or is held, and not both.
  claim if succeeds and calendar is none {
    every collection in listed {
      if history.records.get(collection.id) is some(sent) {
        intake.was_sent_as(collection, sent.collection)
      } else {
        times_filed(result.files, collection) + result.held.count_of(collection) == 1
      }
    }
  }

  // What an earlier run held stays held until it's listed again.
  claim if succeeds and calendar is none {
    every id, collection in earlier_held {
      result.held.has(collection) or any row in listed { row.id == id }
    }
  }

  // Nobody is charged for what wasn't listed, or twice under one id.
  claim if succeeds and calendar is none {
    every collection: Collection {
      if times_filed(result.files, collection) > 0 {
        listed.has(collection)
          and every row in listed { row.id != collection.id or row == collection }
      }
    }
  }

  claim if succeeds {
    every collection: Collection {
      if times_filed(result.files, collection) > 0 {
        times_filed(result.files, collection) == 1
          and not history.records.has(collection.id)
          and (every own in result.held { own.id != collection.id })
          and every other: Collection {
            other.id != collection.id
              or other == collection
              or times_filed(result.files, other) == 0
          }
      }
    }
  }

  // With a calendar, whatever is listed or held was sent before, or is held as it is, or is filed
  // with its bank date.
  claim if succeeds and calendar is some(bank) {
    every own: Collection {
      if is_due(earlier_held, listed, own) {
        if history.records.get(own.id) is some(sent) {
          intake.was_sent_as(own, sent.collection)
        } else {
          result.held.count_of(own) == 1 or any dated: Collection {
            times_filed(result.files, dated) == 1 and is_dated(bank, history, own, dated)
          }
        }
      }
    }
  }

  // Nothing else is filed.
  claim if succeeds and calendar is some(bank) {
    every dated: Collection {
      times_filed(result.files, dated) == 0 or any own: Collection {
        is_due(earlier_held, listed, own) and is_dated(bank, history, own, dated)
      }
    }
  }

  // The schedule says why a collection is held, and all that it lets go is filed.
  claim if succeeds and calendar is not none {
    last schedule.make returned made
      and every _, dated in made.going { times_filed(result.files, dated) == 1 }
  }

  // Just the held collections that are overdue are named.
  claim if succeeds {
    every id: Id {
      result.overdue.has(id)
        == (calendar is some(bank) and any own in result.held {
          own.id == id and bank.is_overdue(own, history.next_sequence(own.mandate))
        })
    }
  }

  // The history and the files are the workers' own.
  claim if succeeds {
    last workers.run(given, _, _) returned made
      and identical(given, history)
      and identical(made.0.files, result.files)
      and identical(made.1, result.history)
  }

  spec given = listed
  rows = if calendar is none { listed } else { intake.with_held(earlier_held, listed) }
  prove every own: Collection {
    rows.has(own)
      == if calendar is none { given.has(own) } else { is_due(earlier_held, given, own) }
  }

  Intake { due, held: unlisted, repeats } = intake.select(history, earlier_held, rows)
  prove calendar is none or unlisted.is_empty()

  _ = take rows  // This is freed before the workers start, when the most memory is in use.
  scheduled = if calendar is some(bank) {
    schedule.make(bank, history, due)
  } else {
    Schedule { going: due }
  }

  (output, updated) = workers.run(history, scheduled.going.values(), worker_count)
  if calendar is not none and not output.held.is_empty() {
    panic("the schedule has held all that would be a second first")
  }

  prove every collection: Collection {
    times_filed(output.files, collection) + output.held.count_of(collection)
      == Int(scheduled.going.get(collection.id) == collection)
  } by {
    counted_once(scheduled.going, collection)
  }

  prove every own in output.held {
    scheduled.going.get(own.id) == own and times_filed(output.files, own) == 0
  }

  spec newly_held = output.held
  held = (unlisted.values() + scheduled.held.values() + output.held).sorted_by(
    each => (each.date, each.id[..])
  )
  prove every collection: Collection {
    held.count_of(collection)
      == newly_held.count_of(collection)
        + Int(unlisted.get(collection.id) == collection)
        + Int(scheduled.held.get(collection.id) == collection)
  } by {
    counted_once(unlisted, collection)
    counted_once(scheduled.held, collection)
  }

  prove every own in held {
    newly_held.has(own) or unlisted.get(own.id) == own or scheduled.held.get(own.id) == own
  }

  prove every own in held { not scheduled.going.has(own.id) or newly_held.has(own) }
  prove calendar is none or every own in held { scheduled.held.get(own.id) == own }

  overdue = held.map(each => each.id).filter(id => scheduled.overdue.has(id))
  prove every id: Id { overdue.has(id) == scheduled.overdue.has(id) }

  Plan { history: updated, held, files: output.files, repeats, moved: scheduled.moved, overdue }
}

proof fn counted_once(by_id: Map<Id, Collection>, collection: Collection) {
  require every id, each in by_id { each.id == id }
  claim by_id.values().count_of(collection) == Int(by_id.get(collection.id) == collection)
}
