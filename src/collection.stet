// What a direct debit is, and the words for what has become of one.
import csv
import time
import unicode

// Names a collection, a mandate, a creditor or a scheme. A stray space or an invisible character
// would make a known mandate look new, and so draw a second first.
pub type Id = Text
  where is_id(it), "can't be blank, or have spaces around it or invisible characters in it"

fn is_id(text: Str) -> Bool {
  not text.is_empty()
    and unicode.trim(text) == text
    and not text.chars.any(char => char.is_unsafe_to_print() or unicode.is_default_ignorable(char))
}

pub type Cents = Int where it >= 1

pub data Collection {
  id: Id,
  mandate: Id,
  creditor: Id,
  date: time.Date,
  scheme: Id,
  amount_cents: Cents,
}

pub Collection is csv.Csv { is_saved = true }

pub type Sequence = first | recurring

// `settled` means settled and not returned since.
pub type Status = pending | settled | returned | rejected

// A collection that has gone into a file for the bank.
pub data Record { collection: Collection, sequence: Sequence, status: Status }

// What the bank can report about a collection.
pub type Outcome = settled | returned | rejected

// Returns the status after a report, or none if the two contradict each other. Reports may be
// repeated, and a return may overtake the settlement that it undoes.
pub table status_after(status: Status, outcome: Outcome) -> Status? {
  :pending or :settled              | :settled  => :settled
  :returned                         | :settled  => :returned
  :pending or :settled or :returned | :returned => :returned
  :pending or :rejected             | :rejected => :rejected
  :settled or :returned             | :rejected => none
  :rejected                         | _         => none
}

// No report undoes a return or a rejection, so none has money that went back count as collected.
claim every outcome: Outcome {
  (status_after(:returned, outcome) else :returned) == :returned
    and (status_after(:rejected, outcome) else :rejected) == :rejected
}

// A report settles a collection only if it says so, since that makes its mandate recurring.
claim every status: Status, outcome: Outcome {
  if status_after(status, outcome) == :settled { outcome is :settled }
}

// A pending collection takes the bank's answer, so no mandate is left waiting for one that came.
claim status_after(:pending, :settled) == :settled
  and status_after(:pending, :rejected) == :rejected

// A return is never overlooked.
claim every status: Status {
  status is :rejected or status_after(status, :returned) == :returned
}
