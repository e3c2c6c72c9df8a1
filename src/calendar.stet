// The bank's calendar, and the day on which it lets a collection go out. Days are counted from
// 1970-01-01 in an Int, since a bank date can fall after the last date that can be written.
import csv
import time
import ./collection { Collection, Id, Sequence }

const max_days = 365
const last_day = time.Date { year: 9999, month: 12, day: 31 }.day_number()

pub type Days = Int where 0 <= it <= max_days

// A row of schemes.csv. The leads are in open days, and the limits in calendar days.
pub data Scheme {
  scheme: Id,
  first_lead: Days,
  recurring_lead: Days,
  max_ahead: Days,
  max_late: Days,
}

pub Scheme is csv.Csv

pub type Calendar {
  today: time.DayNumber,
  closed: Set<time.DayNumber>,
  pub readonly schemes: Map<Id, Scheme>,
  earliest: List<Int>,  // By lead. The first is the day on which the files reach the bank.
}
  claim @earliest.size == max_days + 1
  claim every lead, day in @earliest {
    day >= @today and is_open(@closed, day) and open_days(@closed, @today, day) == lead
  }

spec fn is_open(closed: Set<time.DayNumber>, day: Int) -> Bool {
  (day + 3).floor_mod(7) < 5 and every each in closed { each != day }
}

// The bank is open on every Monday to Friday that isn't closed.
claim every closed: Set<time.DayNumber>, date: time.Date {
  is_open(closed, date.day_number()) == (date.weekday() <= 5 and not closed.has(date.day_number()))
}

// Counts the open days in `from..to`.
spec fn open_days(closed: Set<time.DayNumber>, from: Int, to: Int) -> Int {
  decreases to - from

  if to <= from {
    0
  } else {
    open_days(closed, from, to - 1) + Int(is_open(closed, to - 1))
  }
}

// The bank would take the collection for this day, and it isn't before the customer expects it.
spec fn Calendar.is_possible(self, collection: Collection, mark: Sequence, day: Int) -> Bool {
  @schemes.get(collection.scheme) is some(scheme)
    and is_open(@closed, day)
    and day >= collection.date.day_number()
    and day >= @today
    and open_days(@closed, @today, day)
      >= if mark is :first { scheme.first_lead } else { scheme.recurring_lead }
}

// The date is the earliest that's possible, and is within both limits.
pub spec fn Calendar.allows(
  self,
  collection: Collection,
  mark: Sequence?,
  date: time.Date,
) -> Bool {
  mark is some(sequence)
    and @schemes.get(collection.scheme) is some(scheme)
    and @is_possible(collection, sequence, date.day_number())
    and (every day: Int {
      day >= date.day_number() or not @is_possible(collection, sequence, day)
    })
    and date.day_number() - collection.date.day_number() <= scheme.max_late
    and date.day_number() - @today <= scheme.max_ahead
}

// No day is possible within `max_late`.
pub spec fn Calendar.is_overdue(self, collection: Collection, mark: Sequence?) -> Bool {
  mark is some(sequence) and @schemes.get(collection.scheme) is some(scheme) and every day: Int {
    day - collection.date.day_number() > scheme.max_late
      or not @is_possible(collection, sequence, day)
  }
}

pub type Verdict =
  | goes_on(time.Date)
  | overdue  // Its bank date would come as a surprise.
  | waits    // A later build may send it.

// The collection's scheme has no row.
pub data UnknownScheme { scheme: Id, id: Id }

pub UnknownScheme is Shown {
  fn text(self) -> Text {
    "collection {@id} has the scheme {@scheme}, which has no row in schemes.csv"
  }
}

pub fn Calendar.new(
  today: time.Date,
  take schemes: Map<Id, Scheme>,
  dates: [time.Date],
) -> Calendar {
  claim result.today == today.day_number() and identical(result.schemes, schemes)
  claim every day: time.DayNumber {
    result.closed.has(day) == any date in dates { date.day_number() == day }
  }

  closed = Set.of(dates.map(date => date.day_number()))
  var earliest = List<Int>(), from: Int = today.day_number()
  for lead in 0..max_days + 1 {
    invariant earliest.size == lead and from <= last_day + 1 + 3 * lead
    invariant from >= today.day_number() and open_days(closed, today.day_number(), from) == lead

    day = first_open_day(closed, from)
    proof none_open(closed, today.day_number(), from, day)
    earliest.push(day)
    from = day + 1
  }

  Calendar { today: today.day_number(), closed, schemes, earliest }
}

// `mark` is what the collection would be marked, or none if its mandate waits for a pending first.
pub fn Calendar.judge(self, collection: Collection, mark: Sequence?) -> Verdict {
  claim fails == not @schemes.has(collection.scheme)
  claim if succeeds and result is :goes_on(date) { @allows(collection, mark, date) }
  claim if succeeds {
    every date: time.Date {
      if @allows(collection, mark, date) { result == :goes_on(date) }
    }
  }

  claim if succeeds { (result is :overdue) == @is_overdue(collection, mark) }

  scheme = @schemes.get(collection.scheme)
    else fail UnknownScheme { scheme: collection.scheme, id: collection.id }
  sequence = mark else return :waits
  lead = match sequence {
    :first => scheme.first_lead
    :recurring => scheme.recurring_lead
  }

  own_day = collection.date.day_number()
  bank_day = first_open_day(@closed, max(own_day, @earliest[lead]))

  prove every day: Int {
    day >= bank_day or not @is_possible(collection, sequence, day)
  }

  if bank_day > own_day + scheme.max_late { return :overdue }
  if bank_day > @today + scheme.max_ahead { return :waits }
  :goes_on(time.Date.from_day_number(time.DayNumber.of(bank_day) else return :waits))
}

fn first_open_day(closed: Set<time.DayNumber>, from: Int) -> Int {
  claim result >= from and is_open(closed, result)
  claim every day in from..result { not is_open(closed, day) }
  claim result <= max(from, last_day + 1) + 2  // No later day can be closed, but for weekends.

  var day = from
  while is_weekend(day) or (time.DayNumber.of(day) is some(number) and closed.has(number)) {
    day += 1
  }

  day
}

// Day 0 was a Thursday.
fn is_weekend(day: Int) -> Bool { day.floor_mod(7) is 2 | 3 }

proof fn none_open(closed: Set<time.DayNumber>, start: Int, from: Int, to: Int) {
  require start <= from <= to, every day in from..to { not is_open(closed, day) }
  decreases to - from
  claim open_days(closed, start, to) == open_days(closed, start, from)

  if from < to { none_open(closed, start, from, to - 1) }
}
