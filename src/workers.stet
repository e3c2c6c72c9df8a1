// Builds the files for the due collections, on parallel workers that share one mandate history.
import cores
import ./bank_file { BankFile, Entry }
import ./collection { Collection, Id, Record, Sequence }
import ./history { History }

pub type WorkerCount = Int where it >= 1

pub data BuiltFile { name: Text, count: Int, firsts: Int, control_total_cents: Int, contents: Text }

// `held` has the collections that went into no file, since their mandate's first is pending.
pub data Output { files: List<BuiltFile> = [], held: List<Collection> = [] }

locked port Mandates = History { next_sequence, add, snapshot }

// Returns the output, and the history with each collection in those files added as pending. The due
// collections' ids have to be distinct, and new to the history.
pub fn run(take history: History, due: [Collection], workers: WorkerCount) -> (Output, History) {
  with Mandates = take history {
    output = build_files(due, workers)
    (output, Mandates.snapshot())
  }
}

// The workers finish one date before they start the next. Otherwise a later collection could win a
// mandate's first, and hold up an earlier one until after both dates.
fn build_files(due: [Collection], workers: WorkerCount) -> Output {
  var output = Output {}
  by_date = due.sorted_by(collection => collection.date)
  for same_date in by_date.chunks_by(collection => collection.date) {
    for part in take cores.map(share_out(same_date, workers), share => build_share(share)) {
      output.files.append(take part.files)
      output.held.append(take part.held)
    }
  }

  output.files.sort_by(file => file.name[..])
  output
}

// Deals the creditors out to the workers in turn, each with all of its collections.
fn share_out(due: [Collection], workers: WorkerCount) -> List<List<Collection>> {
  var shares = List<List<Collection>>(), worker_of = Map<Id, Int>()
  for collection in due {
    next_worker = worker_of.size % workers
    worker = copy worker_of.get_or_insert(collection.creditor, next_worker)
    if worker == shares.size { shares.push([]) }
    shares[worker].push(collection)
  }

  shares
}

// This is one worker's job for one date.
fn build_share(share: [Collection]) -> Output {
  var files = Map<(Id, Id), BankFile>(), held = List<Collection>()
  for collection in share {
    sequence = claim_sequence(collection) else {
      held.push(collection)
      continue
    }

    Collection { id, mandate, creditor, date, scheme, amount_cents } = collection
    edit file =
      files.get_or_insert_by((creditor, scheme), () => BankFile.new(creditor, date, scheme))
    file.add(Entry { id, mandate, sequence, amount_cents })
  }

  Output { files: files.values().map(finish), held }
}

// Marks the collection and records it as pending, or returns none if it has to be held. No other
// worker can come between the check and the mark, so only one of them gets a mandate's first.
fn claim_sequence(collection: Collection) -> Sequence? {
  atomic Mandates {
    sequence = try Mandates.next_sequence(collection.mandate)
    Mandates.add(Record { collection, sequence, status: :pending }) catch _ {
      panic("a due collection's id is new, and its mandate was just checked")
    }

    sequence
  }
}

fn finish(file: BankFile) -> BuiltFile {
  BuiltFile {
    name: file.name(),
    count: file.count,
    firsts: file.entries.count(entry => entry.sequence is :first),
    control_total_cents: file.control_total_cents,
    contents: file.contents(),
  }
}
