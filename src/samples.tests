// Sample values for the other tests.
import time
import ./collection { Cents, Collection, Id }

pub fn january(day: Int) -> time.Date { time.Date.of(2027, 1, day) else panic("no such day") }

pub fn sample(
  id: Id,
  mandate: Id,
  creditor: Id = "acme",
  day: Int = 11,
  scheme: Id = "core",
  amount_cents: Cents = 100,
) -> Collection {
  Collection { id, mandate, creditor, date: january(day), scheme, amount_cents }
}
