import ./samples { sample }

// Returns a history of the mandate m, whose collections are c0, c1 and so on.
fn history_of(past: [(Sequence, Status)]) -> History {
  var history = History.new()
  for index, (sequence, status) in past {
    history.add(Record { collection: sample("c{index}", "m"), sequence, status })
  }

  history
}

fn next_after(past: [(Sequence, Status)]) -> Sequence? { history_of(past).next_sequence("m") }

test next_after {
  []                                        => :first
  [(:first, :pending)]                      => none
  [(:first, :settled)]                      => :recurring
  [(:first, :returned)]                     => :first
  [(:first, :rejected)]                     => :first
  [(:first, :returned), (:first, :pending)] => none
  [(:first, :settled), (:recurring, :returned)] => :recurring
  [(:first, :returned), (:recurring, :pending)] => :first
  [(:first, :returned), (:recurring, :settled)] => :recurring
  [(:recurring, :settled), (:first, :pending)] => :recurring
}

test "one mandate's history says nothing about another" {
  expect history_of([(:first, each(Status.all))]).next_sequence("other") == :first
}

test "a second pending first is refused" {
  expect history_of([(:first, :pending), (:first, :pending)]) fails Conflict.second_first
}

test "an id is used once, even on another mandate" {
  var history = history_of([(:first, each(Status.all))])
  again = Record { collection: sample("c0", "other"), sequence: :first, status: :pending }
  expect history.add(again) fails Conflict.repeated_id
}

test "a first that settles and is then returned makes the next attempt first again" {
  var history = history_of([(:first, :pending)])
  expect history.report("c0", :settled)
  expect history.next_sequence("m") == :recurring
  expect history.report("c0", :returned)
  expect history.next_sequence("m") == :first
}

test "a settlement that's reported after its return changes nothing" {
  var history = history_of([(:first, :pending)])
  expect history.report("c0", :returned)
  expect not history.report("c0", :settled)
  expect history.next_sequence("m") == :first
}

test "an old first's result, sent again, doesn't free the mandate from its new first" {
  var history = history_of([(:first, :rejected), (:first, :pending)])
  expect not history.report("c0", :rejected)
  expect history.next_sequence("m") is none
}

test "a result that can't be right is refused" {
  var history = history_of([(:first, :rejected)])
  expect history.report("c0", :settled) fails Conflict.contradiction
  expect history.report("c9", :settled) fails Conflict.unknown_id
}

// Each row is the number of a collection in `history_of`, and its new status.
fn corrections_of(rows: [(Int, Status)]) -> List<Correction> {
  rows.map(((index, status)) => Correction { id: "c{index}", status })
}

test "a correction leaves the history as if the collection had always had that status" {
  (sequence, was, status) = (each(Sequence.all), each(Status.all), each(Status.all))
  var history = history_of([(sequence, was)])
  expect history.correct(corrections_of([(0, status), (0, status)])) == Int(status != was)
  expect history.records == history_of([(sequence, status)]).records
  expect history.next_sequence("m") == next_after([(sequence, status)])
}

test "a correction for an id that was never sent is refused" {
  var history = history_of([(:first, :pending)])
  expect history.correct(corrections_of([(9, each(Status.all))])) fails BadCorrection {
    id: "c9",
    fault: :never_sent,
  }
}

test "two outcomes for one id are refused, even if it has one of them already" {
  var history = history_of([(:first, each(Status.all)), (:recurring, :pending)])
  expect history.correct(corrections_of([
    (0, :settled),
    (1, :settled),
    (0, :returned),
  ])) fails BadCorrection { id: "c0", fault: :two_outcomes }
}

test "an answer can't be withdrawn from a first while another is pending" {
  var history =
    history_of([(:first, :returned), (:first, :pending), (:recurring, each(Status.all))])
  rows = corrections_of([(0, :pending), (1, :pending)])
  expect history.correct(each(rows, rows.reversed(), copy rows[..1])) fails BadCorrection {
    id: "c0",
    fault: :second_first,
  }
}

test "answers can't be withdrawn from two firsts of a mandate at once" {
  var history = history_of([(:first, :returned), (:first, :settled)])
  expect history.correct(corrections_of([(0, :pending), (1, :pending)])) fails BadCorrection {
    fault: :second_first,
    ..,
  }
}

test "an answer can be withdrawn if the pending first is answered, earlier or later in the list" {
  var history = history_of([(:first, :returned), (:first, :pending)])
  rows = corrections_of([(0, :pending), (1, :rejected)])
  expect history.correct(each(rows, rows.reversed())) == 2
  expect history.records == history_of([(:first, :pending), (:first, :rejected)]).records
  expect history.next_sequence("m") is none
}
