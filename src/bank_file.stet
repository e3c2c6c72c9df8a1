// The file that the bank gets for one creditor, collection date and scheme.
import fnv
import json { Json }
import time
import ./collection { Cents, Collection, Id, Record, Sequence }

const max_name_bytes = 255  // The limit of the usual file systems.

pub data Entry { id: Id, mandate: Id, sequence: Sequence, amount_cents: Cents }

// No field has a default, so that a file that has lost its entries can't be read as an empty one.
pub type BankFile {
  pub readonly creditor: Id,
  pub readonly date: time.Date,
  pub readonly scheme: Id,
  pub readonly count: Int,
  pub readonly control_total_cents: Int,
  pub readonly entries: List<Entry>,
}
  claim @count == @entries.size
  claim @control_total_cents == @entries.sum(entry => entry.amount_cents)

pub BankFile is Json { is_saved = true }

// What the history should have for an entry of this file, until the bank answers.
pub spec fn BankFile.record_of(self, entry: Entry) -> Record {
  collection = Collection {
    id: entry.id,
    mandate: entry.mandate,
    creditor: @creditor,
    date: @date,
    scheme: @scheme,
    amount_cents: entry.amount_cents,
  }

  Record { collection, sequence: entry.sequence, status: :pending }
}

pub spec fn BankFile.times_listed(self, record: Record) -> Int {
  @entries.count(entry => @record_of(entry) == record)
}

pub data TotalTooLarge { file_name: Text }

pub TotalTooLarge is Shown {
  fn text(self) -> Text { "the total of {@file_name} is too large" }
}

pub fn BankFile.new(creditor: Id, date: time.Date, scheme: Id) -> BankFile {
  claim result.entries.is_empty()
  claim result.creditor == creditor and result.date == date and result.scheme == scheme

  BankFile { creditor, date, scheme, count: 0, control_total_cents: 0, entries: [] }
}

pub fn BankFile.add(edit self, take entry: Entry) {
  claim fails == (old @control_total_cents + old entry.amount_cents > Int.max_value())
  claim @entries == if succeeds { old @entries + [old entry] } else { old @entries }
  claim @creditor == old @creditor and @date == old @date and @scheme == old @scheme
  claim if succeeds {
    every record: Record {
      @times_listed(record) == (old self).times_listed(record) + Int(@record_of(entry) == record)
    }
  }

  @control_total_cents = @control_total_cents.checked_add(entry.amount_cents)
    else fail TotalTooLarge { file_name: @name() }
  @count += 1
  @entries.push(entry)
}

pub fn BankFile.contents(self) -> Text {
  claim json.try_decode<BankFile>(result) == self
  claim json.spells(result, self)

  json.encode(self)
}

// A name that no disk would take is cut short, and ends with a hash of the whole.
pub fn BankFile.name(self) -> Text {
  name = "{@date}_{name_part(@scheme)}_{name_part(@creditor)}.json"
  if name.size <= max_name_bytes { return name }
  ending = "+{fnv.hash_64(name).hex(16)}.json"
  "{name.first_bytes(max_name_bytes - ending.size)}{ending}"
}

// The separator is escaped too, so that two files never get the same name.
fn name_part(id: Id) -> Text { id.percent_encode().replace("_", "%5F") }
