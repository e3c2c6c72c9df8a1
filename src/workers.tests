import concurrency_check { Timing }
import json
import ./samples { sample }

// The mandate "known" has a settled first, and any other is new.
fn known_history() -> History {
  var history = History.new()
  history.add(Record {
    collection: sample("past", "known"),
    sequence: :first,
    status: :settled,
  }) catch _ {
    panic("the history was empty")
  }

  history
}

fn entries_in(output: Output) -> List<Entry> {
  output.files.flat_map(
    file => (json.try_decode<BankFile>(file.contents) else panic("bad file")).entries
  )
}

test "each creditor gets one file for each date and scheme" {
  due = [
    sample("a", "known", day: 12),
    sample("b", "known", amount_cents: 250),
    sample("c", "known", scheme: "b2b"),
    sample("d", "known", creditor: "bolt"),
    sample("e", "new", amount_cents: 5),
  ]
  (output, history) = run(known_history(), due, each(1, 2, 9))
  expect output.files.map(file => (file.name, file.count, file.firsts, file.control_total_cents))
    == [
      ("2027-01-11_b2b_acme.json", 1, 0, 100),
      ("2027-01-11_core_acme.json", 2, 1, 255),
      ("2027-01-11_core_bolt.json", 1, 0, 100),
      ("2027-01-12_core_acme.json", 1, 0, 100),
    ]
  expect due.all(collection => history.records.get(collection.id)?.status == :pending)
}

test "a mandate's earliest collection is its first, whichever worker has it" {
  due = [sample("late", "new", "acme", day: 20), sample("early", "new", "bolt", day: 11)]
  (output, _) = simulate(only: [], () => run(History.new(), due, 2))
  expect entries_in(output).map(entry => entry.id) == ["early"]
  expect output.held == [due[0]]
}

fn no_mandate_has_two_pending_firsts() -> Bool {
  var seen = Set<Id>()
  for _, record in Mandates.snapshot().records {
    is_pending_first = record.sequence is :first and record.status is :pending
    if is_pending_first and not seen.add(record.collection.mandate) { return false }
  }

  true
}

test "of the workers that race for a mandate, exactly one gets its first"
    with Mandates = known_history() {
  var due = List<Collection>()
  for creditor in ["acme", "bolt", "cog"] {
    for mandate in ["new-1", "known", "new-2"] {
      due.push(sample("{creditor}/{mandate}", mandate, creditor))
    }
  }

  output =
    always(no_mandate_has_two_pending_firsts, () => simulate(only: [], () => build_files(due, 3)))
  entries = entries_in(output)
  expect entries.map(entry => "{entry.mandate} {entry.sequence}").sorted()
    == ["known recurring", "known recurring", "known recurring", "new-1 first", "new-2 first"]

  placed = entries.map(entry => entry.id) + output.held.map(collection => collection.id)
  expect placed.sorted() == due.map(collection => collection.id).sorted()
}

type Mandate = known | new_1 | new_2
type Claims = List<Mandate> where it.size <= 4

test "concurrent claims match some sequential order" (a: Claims, b: Claims, c: Claims)
    with Mandates = known_history() {
  callers = [a, b, c]
  calls = concurrency_check.merge(simulate(only: [], () => cores.map([0, 1, 2], caller => {
    var made = List<concurrency_check.Call<Mandate, Sequence?>>()
    for index, mandate in callers[caller] {
      made.push(
        concurrency_check.call(
          mandate,
          Timing {},
          wanted => claim_sequence(sample("{caller}/{index}", wanted.name)),
        )
      )
    }

    made
  })))

  expect calls.all(call => call.result is not none)

  // The model is the set of mandates whose first has been given out.
  violation = concurrency_check.find_violation(Set<Mandate>(), calls, (edit claimed, call) => {
    expected: Sequence? = if call.request is :known {
      :recurring
    } else if claimed.add(call.request) {
      :first
    } else {
      none
    }

    call.result == some(expected)
  })

  expect violation is none
}
