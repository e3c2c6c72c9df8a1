// Builds the files for the due collections, on parallel workers that share one mandate history.
import cores
import json
import ./bank_file { BankFile, Entry }
import ./collection { Collection, Id, Record, Sequence }
import ./history { History }

pub type WorkerCount = Int where it >= 1

// `source` is what the bank will read in `contents`. Only proofs use it, so it takes no memory.
pub type BuiltFile {
  pub readonly name: Text,
  pub readonly count: Int,
  pub readonly firsts: Int,
  pub readonly control_total_cents: Int,
  pub readonly contents: Text,
  pub readonly source: ProofOnly<BankFile>,
}
  claim json.spells(@contents, @source)
  claim @count == @source.count and @control_total_cents == @source.control_total_cents
  claim 0 <= @firsts <= @count

// `held` has the collections that went into no file, since their mandate's first is pending.
pub data Output { files: List<BuiltFile> = [], held: List<Collection> = [] }

spec fn times_listed(files: [BuiltFile], record: Record) -> Int {
  files.sum(file => file.source.times_listed(record))
}

pub spec fn times_filed(files: [BuiltFile], collection: Collection) -> Int {
  times_listed(files, pending(collection, :first))
    + times_listed(files, pending(collection, :recurring))
}

spec fn pending(collection: Collection, sequence: Sequence) -> Record {
  Record { collection, sequence, status: :pending }
}

// How often the collection is in a file or is held.
spec fn Output.times_placed(self, collection: Collection) -> Int {
  times_filed(@files, collection) + @held.count_of(collection)
}

// Each collection is in a file or is held, as often as it's due. Nothing else is.
spec fn Output.places_all(self, due: [Collection]) -> Bool {
  every collection: Collection { @times_placed(collection) == due.count_of(collection) }
}

// What was added to the history is just what's in the files, with the same marks and amounts.
spec fn Output.was_recorded(self) -> Bool {
  every record: Record {
    Mandates.add(record).calls.size == times_listed(@files, record)
  }
}

// A collection is only held if the history had no mark for it.
spec fn Output.had_to_hold(self) -> Bool {
  every collection in @held { claim_sequence(collection) returned none }
}

spec fn have_one_date(collections: [Collection]) -> Bool {
  every collection in collections { collection.date == collections[0].date }
}

locked port Mandates = History { next_sequence, add, snapshot }

// Returns the output, and the history with each collection in those files added as pending. The due
// collections' ids have to be distinct, and new to the history.
pub fn run(take history: History, due: [Collection], workers: WorkerCount) -> (Output, History) {
  claim if succeeds { result.0.places_all(due) }

  // A proof can't look inside the shared history. So `build_files` claims what's added to it, and
  // these say that it's read back after all of that.
  claim build_files.calls.size == 1
  claim never uses History.add except [build_files]
  claim before History.snapshot(_) { build_files returned _ }
  claim if succeeds {
    last build_files returned output and identical(output, result.0)
  }

  claim if succeeds {
    last History.snapshot returned updated and identical(updated, result.1)
  }

  with Mandates = take history {
    output = build_files(due, workers)
    (output, Mandates.snapshot())
  }
}

// The workers finish one date before they start the next. Otherwise a later collection could win a
// mandate's first, and hold up an earlier one until after both dates.
fn build_files(due: [Collection], workers: WorkerCount) -> Output {
  claim if succeeds { result.places_all(due) }
  claim if succeeds { result.was_recorded() }
  claim if succeeds { result.had_to_hold() }

  // So every entry has the mark that the history gave it.
  claim never uses Mandates.add except [claim_sequence]

  var output = Output {}
  by_date = due.sorted_by(collection => collection.date)
  dates = by_date.chunks_by(collection => collection.date)
  for at, same_date in dates {
    invariant every collection: Collection {
      output.times_placed(collection) == dates[..at].sum(done => done.count_of(collection))
    }

    invariant output.was_recorded()
    invariant output.had_to_hold()

    output.append(build_date(same_date, workers))
  }

  prove identical(dates.flat_map(done => done), by_date)
  prove every collection: Collection {
    dates.sum(done => done.count_of(collection)) == due.count_of(collection)
  } by {
    count_by_pieces(dates, collection)
    permutation_count_of(by_date, due, collection)
  }

  prove output.places_all(due)
  spec unsorted = output.files
  output.files.sort_by(file => file.name[..])
  prove every record: Record {
    times_listed(output.files, record) == times_listed(unsorted, record)
  } by {
    permutation_sum(output.files, unsorted, file => file.source.times_listed(record))
  }

  output
}

fn build_date(due: [Collection], workers: WorkerCount) -> Output {
  proved require have_one_date(due)
  claim if succeeds { result.places_all(due) }
  claim if succeeds { result.was_recorded() }
  claim if succeeds { result.had_to_hold() }

  var output = Output {}
  shares = share_out(due, workers)
  parts = cores.map(shares, share => build_share(share))
  prove every at in 0..shares.size { parts[at].places_all(shares[at]) }
  prove every record: Record {
    Mandates.add(record).calls.size == parts.sum(part => times_listed(part.files, record))
  }

  prove every part in parts { part.had_to_hold() }
  spec all_parts = parts
  for at, part in take parts {
    invariant output.had_to_hold()
    invariant every record: Record {
      times_listed(output.files, record)
        == all_parts[..at].sum(done => times_listed(done.files, record))
    }

    invariant every collection: Collection {
      output.times_placed(collection) == shares[..at].sum(done => done.count_of(collection))
    }

    prove part.places_all(shares[at])
    output.append(part)
  }

  output
}

fn Output.append(edit self, take other: Output) {
  claim @files == old @files + other.files and @held == old @held + other.held
  claim every collection: Collection {
    @times_placed(collection)
      == (old self).times_placed(collection) + other.times_placed(collection)
  }

  claim every record: Record {
    times_listed(@files, record)
      == times_listed(old @files, record) + times_listed(other.files, record)
  }

  @files.append(take other.files)
  @held.append(take other.held)
}

// Deals the creditors out to the workers in turn, each with all of its collections.
fn share_out(due: [Collection], workers: WorkerCount) -> List<List<Collection>> {
  claim every collection: Collection {
    result.sum(share => share.count_of(collection)) == due.count_of(collection)
  }

  claim every share in result {
    every collection in share { due.has(collection) }
  }

  var shares = List<List<Collection>>(), worker_of = Map<Id, Int>()
  for collection in due {
    invariant shares.size == min(worker_of.size, workers)
    invariant every _, worker in worker_of { 0 <= worker < shares.size }

    next_worker = worker_of.size % workers
    worker = copy worker_of.get_or_insert(collection.creditor, next_worker)
    if worker == shares.size { shares.push([]) }
    shares[worker].push(collection)
  }

  shares
}

// This is one worker's job for one date.
fn build_share(share: [Collection]) -> Output {
  proved require have_one_date(share)
  claim if succeeds { result.places_all(share) }
  claim if succeeds { result.was_recorded() }
  claim if succeeds { result.had_to_hold() }

  var files = Map<(Id, Id), BankFile>(), held = List<Collection>()
  for at, collection in share {
    invariant every key, file in files {
      key == (file.creditor, file.scheme) and file.date == share[0].date
    }

    invariant every other: Collection {
      times_in(files, pending(other, :first))
          + times_in(files, pending(other, :recurring))
          + held.count_of(other)
        == share[..at].count_of(other)
    }

    invariant every record: Record { Mandates.add(record).calls.size == times_in(files, record) }

    sequence = claim_sequence(collection) else {
      held.push(collection)
      continue
    }

    spec before = files
    Collection { id, mandate, creditor, date, scheme, amount_cents } = collection
    edit file =
      files.get_or_insert_by((creditor, scheme), () => BankFile.new(creditor, date, scheme))
    file.add(Entry { id, mandate, sequence, amount_cents })
    prove file.record_of(Entry { id, mandate, sequence, amount_cents })
      == pending(collection, sequence)
    prove every record: Record {
      times_in(files, record)
        == times_in(before, record) + Int(record == pending(collection, sequence))
    }
  }

  Output { files: files.values().map(finish), held }
}

spec fn times_in(files: Map<(Id, Id), BankFile>, record: Record) -> Int {
  files.values().sum(file => file.times_listed(record))
}

// Marks the collection and records it as pending, or returns none if it has to be held. No other
// worker can come between the check and the mark, so only one of them gets a mandate's first.
fn claim_sequence(collection: Collection) -> Sequence? {
  claim last Mandates.next_sequence(collection.mandate) returned mark and mark == result
  claim every record: Record {
    Mandates.add(record).calls.size
      == Int(result is some(sequence) and record == pending(collection, sequence))
  }

  atomic Mandates {
    sequence = try Mandates.next_sequence(collection.mandate)
    Mandates.add(Record { collection, sequence, status: :pending }) catch _ {
      panic("a due collection's id is new, and its mandate was just checked")
    }

    sequence
  }
}

fn finish(file: BankFile) -> BuiltFile {
  claim result.source == file and result.name == file.name()

  contents = file.contents()
  prove json.spells(contents, file)
  BuiltFile {
    name: file.name(),
    count: file.count,
    firsts: file.entries.count(entry => entry.sequence is :first),
    control_total_cents: file.control_total_cents,
    contents,
    source: proof_only(file),
  }
}

proof fn count_by_pieces(pieces: [List<Collection>], collection: Collection) {
  claim pieces.sum(piece => piece.count_of(collection))
    == pieces.flat_map(piece => piece).count_of(collection)
}
