// Sample values for the other tests.
import time
import ./collection { Cents, Collection, Id }

// A header is a whole line, with its line break.
pub const due_columns = "id,mandate,creditor,date,scheme,amount_cents"
pub const due_header = "{due_columns}\n"
pub const history_header = "{due_columns},sequence,status\n"
pub const schemes_header = "scheme,first_lead,recurring_lead,max_ahead,max_late\n"

pub fn january(day: Int) -> time.Date { time.Date.of(2027, 1, day) else panic("no such day") }

pub fn sample(
  id: Id,
  mandate: Id,
  creditor: Id = "acme",
  day: Int = 11,
  scheme: Id = "core",
  amount_cents: Cents = 100,
) -> Collection {
  Collection { id, mandate, creditor, date: january(day), scheme, amount_cents }
}
