// Works out all that one build has to save, so that no due collection is lost or sent twice.
import ./calendar { Calendar }
import ./collection { Collection, Id }
import ./history { History }
import ./intake { Intake }
import ./schedule { Schedule }
import ./workers { BuiltFile, WorkerCount, times_filed }

pub data Plan {
  history: History,        // With the files' collections added as pending.
  held: List<Collection>,  // All that waits, from this run or an earlier one.
  files: List<BuiltFile>,
  repeats: Int,       // How many rows were left out, as they were sent before or listed twice.
  moved: Int,         // How many entries have a bank date that isn't their own.
  overdue: List<Id>,  // In the order of `held`.
}

// With a calendar, what's held is due too, and what goes out has its bank date.
pub fn make(
  take history: History,
  earlier_held: Map<Id, Collection>,
  take listed: List<Collection>,
  calendar: Calendar?,
  worker_count: WorkerCount,
) -> Plan {
  proved require every id, collection in earlier_held { collection.id == id }

  // Whatever is listed was sent before, or else is in one file or is held, and not both.
  claim if succeeds and calendar is none {
    every collection in listed {
      if history.records.get(collection.id) is some(sent) {
        sent.collection == collection
      } else {
        times_filed(result.files, collection) + result.held.count_of(collection) == 1
      }
    }
  }

  // What an earlier run held stays held until it's listed again.
  claim if succeeds and calendar is none {
    every id, collection in earlier_held {
      result.held.has(collection) or any row in listed { row.id == id }
    }
  }

  // Nobody is charged for what wasn't listed, or twice under one id.
  claim if succeeds {
    every collection: Collection {
      if times_filed(result.files, collection) > 0 {
        (calendar is not none or listed.has(collection))
          and not history.records.has(collection.id)
          and every row in listed {
            row.id != collection.id or intake.was_sent_as(row, collection, calendar is not none)
          }
      }
    }
  }

  // The history and the files are the workers' own.
  claim if succeeds {
    last workers.run(given, _, _) returned made
      and identical(given, history)
      and identical(made.0.files, result.files)
      and identical(made.1, result.history)
  }

  if calendar is not none { listed = intake.with_held(earlier_held, listed) }
  Intake { due, held: unlisted, repeats } =
    intake.select(history, earlier_held, listed, dates_move: calendar is not none)
  prove every collection in listed {
    history.records.has(collection.id) or due.values().count_of(collection) == 1
  } by {
    counted_once(due, collection)
  }

  spec rows = listed
  _ = take listed  // This is freed before the workers start, when the most memory is in use.
  scheduled = if calendar is some(bank) {
    schedule.make(bank, history, due)
  } else {
    Schedule { going: due }
  }

  (output, updated) = workers.run(history, scheduled.going.values(), worker_count)
  if calendar is not none and not output.held.is_empty() {
    panic("the schedule has held all that would be a second first")
  }

  spec still_held = unlisted.values()
  spec newly_held = output.held
  held = (unlisted.values() + scheduled.held.values() + output.held).sorted_by(
    each => (each.date, each.id[..])
  )
  prove every collection in rows {
    held.count_of(collection) == newly_held.count_of(collection)
  } by {
    prove still_held.count_of(collection) == 0
  }

  Plan {
    history: updated,
    held,
    files: output.files,
    repeats,
    moved: scheduled.moved,
    overdue: held.filter(each => scheduled.overdue.has(each.id)).map(each => each.id),
  }
}

proof fn counted_once(by_id: Map<Id, Collection>, collection: Collection) {
  require every id, each in by_id { each.id == id }
  claim by_id.values().count_of(collection) == Int(by_id.get(collection.id) == collection)
}
