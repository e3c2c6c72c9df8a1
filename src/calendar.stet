// The bank's calendar, and the day on which it lets a collection go out. Days are counted from
// 1970-01-01 in an Int, since a bank date can fall after the last date that can be written.
import csv
import time
import ./collection { Collection, Id, Sequence }

const max_days = 365

pub type Days = Int where 0 <= it <= max_days

// A row of schemes.csv. The leads are in open days, and the limits in calendar days.
pub data Scheme {
  scheme: Id,
  first_lead: Days,
  recurring_lead: Days,
  max_ahead: Days,
  max_late: Days,
}

pub Scheme is csv.Csv

pub type Calendar {
  today: time.DayNumber,
  closed: Set<time.DayNumber>,
  schemes: Map<Id, Scheme>,
  earliest: List<Int>,  // By lead. The first is the day on which the files reach the bank.
}

pub type Verdict =
  | goes_on(time.Date)
  | overdue  // Its bank date would come as a surprise.
  | waits    // A later build may send it.

// The collection's scheme has no row.
pub data UnknownScheme { scheme: Id, id: Id }

pub fn Calendar.new(
  today: time.Date,
  take schemes: Map<Id, Scheme>,
  dates: [time.Date],
) -> Calendar {
  closed = Set.of(dates.map(date => date.day_number()))
  var earliest = List<Int>(), from: Int = today.day_number()
  for _ in 0..=max_days {
    day = first_open_day(closed, from)
    earliest.push(day)
    from = day + 1
  }

  Calendar { today: today.day_number(), closed, schemes, earliest }
}

// `mark` is what the collection would be marked, or none if its mandate waits for a pending first.
pub fn Calendar.judge(self, collection: Collection, mark: Sequence?) -> Verdict {
  scheme = @schemes.get(collection.scheme)
    else fail UnknownScheme { scheme: collection.scheme, id: collection.id }
  lead = match mark else return :waits {
    :first => scheme.first_lead
    :recurring => scheme.recurring_lead
  }

  own_day = collection.date.day_number()
  bank_day = first_open_day(@closed, max(own_day, @earliest[lead]))
  if bank_day > own_day + scheme.max_late { return :overdue }
  if bank_day > @today + scheme.max_ahead { return :waits }
  :goes_on(time.Date.from_day_number(time.DayNumber.of(bank_day) else return :waits))
}

fn first_open_day(closed: Set<time.DayNumber>, from: Int) -> Int {
  var day = from
  while is_weekend(day) or (time.DayNumber.of(day) is some(number) and closed.has(number)) {
    day += 1
  }

  day
}

// Day 0 was a Thursday.
fn is_weekend(day: Int) -> Bool { day.floor_mod(7) is 2 | 3 }
