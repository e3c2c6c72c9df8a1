import ./samples { january, sample }

const core = Scheme {
  scheme: "core",
  first_lead: 5,
  recurring_lead: 2,
  max_ahead: 14,
  max_late: 10,
}

fn calendar_on(today: time.Date, scheme: Scheme = core, closed: [time.Date] = []) -> Calendar {
  Calendar.new(today, Map.of([scheme], each => (each.scheme, each)), closed)
}

// All of these days are in January 2027, whose Mondays are the 4th, 11th, 18th and 25th.
fn verdict(today: Int, own: Int, mark: Sequence?, closed: [Int] = []) -> Verdict {
  calendar_on(january(today), closed: closed.map(january)).judge(sample("a", "m", day: own), mark)
}

test "a date that works is kept, and a weekend's moves to the Monday" {
  expect verdict(7, 14, :first) == :goes_on(january(14))
  expect verdict(7, each(16, 17, 18), :first) == :goes_on(january(18))
}

test "the lead is the mark's, and counts open days after the files reach the bank" {
  expect verdict(7, 8, :recurring) == :goes_on(january(11))
  expect verdict(7, 8, :first) == :goes_on(january(14))
  expect verdict(each(9, 10, 11), 8, :recurring) == :goes_on(january(13))
}

test "a closed day delays the files, the lead and the collection" {
  expect verdict(7, 8, :recurring, [each(7, 8, 11)]) == :goes_on(january(12))
  expect verdict(7, 15, :recurring, [18, 15, 18]) == :goes_on(january(19))
  expect verdict(7, 8, :recurring, [6, 9, 12]) == :goes_on(january(11))
}

test "each limit allows its last day, and no later one" {
  expect verdict(7, 4, :first) == :goes_on(january(14))
  expect verdict(7, 3, :first) == :overdue
  expect verdict(7, 21, :first) == :goes_on(january(21))
  expect verdict(7, 22, :first) == :waits
  expect verdict(7, 21, :first, [21]) == :waits
}

test "what's past both limits is overdue" {
  calendar = calendar_on(january(7), Scheme { ..core, max_late: 1 })
  expect calendar.judge(sample("a", "m", day: 30), :first) == :overdue
  expect calendar.judge(sample("a", "m", day: 31), :first) == :waits
}

test "behind a pending first nothing is overdue, but the scheme has to be known" {
  expect verdict(28, each(1, 29), none) == :waits
  mark = each<Sequence?>(none, :first, :recurring)
  expect calendar_on(january(7)).judge(sample("a", "m", scheme: "Core"), mark) fails UnknownScheme {
    scheme: "Core",
    id: "a",
  }
}

test "a lead can be none at all, or 365 open days" {
  scheme = Scheme { ..core, first_lead: 365, recurring_lead: 0, max_ahead: 365, max_late: 365 }
  calendar = calendar_on(january(7), scheme)
  expect calendar.judge(sample("a", "m", day: 1), :recurring) == :goes_on(january(7))
  expect calendar.judge(sample("a", "m", day: 1), :first) == :overdue
}

test "nothing goes out after the last date that can be written" {
  last = time.Date { year: 9999, month: 12, day: 31 }  // This is a Friday.
  collection = Collection { ..sample("a", "m"), date: last }
  expect calendar_on(last.with_day(29)).judge(collection, :recurring) == :goes_on(last)
  expect calendar_on(last.with_day(30)).judge(collection, :recurring) == :waits
  expect calendar_on(last.with_day(29), closed: [last]).judge(collection, :recurring) == :waits
  expect calendar_on(last).judge(sample("a", "m"), :recurring) == :overdue
}

test "the weekend is Saturday and Sunday" (date: time.Date) {
  expect is_weekend(date.day_number()) == (date.weekday() > 5)
}
