// Plays generated days of collections, results and corrections through the real main, and compares
// the book with a plain model of the spec. The model calls none of the program's code.
import json
import random
import time
import server/scenarios { CommandResult, read_file, run_command, write_file }
import ../samples { due_header, history_header, schemes_header }
import ./helpers { all_files, contents_of, printed, with_files }

type Customer = ann | bo | cy
type Creditor = gym | pool | spa
type Answer = settled | returned | rejected
type Amount = Int where 1 <= it <= 100_000
type Workers = Int where 1 <= it <= 3

// In a build by the calendar, a day is counted from today.
table Day | date: Str    | from_today: Int {
  usual   | "2027-01-11" | 3
  next    | "2027-01-12" | 4
  late    | "2027-01-28" | 8
  last    | "2027-01-31" | 13
  past    | "1999-12-30" | -6
  leap    | "2028-02-29" | 0
  far     | "9999-12-01" | 19
}

fn Day.on(self, today: time.Date?) -> time.Date {
  if today is some(date) { return plus(date, @from_today) }
  time.Date.parse(@date) else panic("each day has a date")
}

fn plus(date: time.Date, days: Int) -> time.Date {
  date.plus_days(days) else panic("no test goes past the year 9999")
}

data Debit { customer: Customer, creditor: Creditor, is_b2b: Bool, cents: Amount }

// A row of a due file. A number picks one of the earlier collections, counted back from the last.
type Row =
  | new(Debit, Day)
  | held_again(u8, Day?)  // With a day, it's moved there.
  | sent_again(u8)
  | listed_twice(u8)

// Each answer or correction is for one of the collections sent so far, counted back from the last.
data Round { rows: Rows, workers: Workers, answers: Answers, corrections: Corrections }

type Rows = List<Row> where it.size <= 8
type Answers = List<(u8, Answer)> where it.size <= 6
type Corrections = List<(u8, Answer?)> where it.size <= 6  // With no answer, it's `pending`.
type Rounds = List<Round> where it.size <= 4

data Listed { id: Text, debit: Debit, date: time.Date }

// A correction replaces all of the answers that came before it.
data Sent {
  listed: Listed,
  is_first: Bool,
  answers: List<Answer> = [],
  was_corrected: Bool = false,
}

// `run_files` has the contents of each file that a build has reported, by its path. `filed` has
// those files' entries in order, and `backups` has history.csv as it was before each command.
// `builds` has each build that succeeded, with its rows.
data Model {
  sent: List<Sent> = [],
  held: List<Listed> = [],
  run_count: Int = 0,
  run_files: Map<Text, List<u8>> = Map(),
  filed: List<Filed> = [],
  backups: List<Text> = [],
  builds: List<(Text, List<Listed>)> = [],
}

// What the files say of one collection.
data Filed { id: Text, mandate: Text, sequence: Text, cents: Int, file: Text, path: Text }

fn Listed.file(self) -> Text { "{@date}_{@debit.scheme()}_{@debit.creditor}.json" }

fn Debit.scheme(self) -> Text {
  if @is_b2b { "b2b" } else { "core" }
}

fn Listed.line(self) -> Text {
  "{@id},{@debit.customer},{@debit.creditor},{@date},{@debit.scheme()},{@debit.cents}"
}

fn Sent.status(self) -> Text {
  if @answers.has(:returned) { "returned" } else { @answers.first()?.name else "pending" }
}

fn Sent.line(self) -> Text {
  "{@listed.line()},{if @is_first { "first" } else { "recurring" }},{@status()}"
}

fn Model.sent_for(self, customer: Customer) -> List<Sent> {
  @sent.filter(each => each.listed.debit.customer == customer)
}

fn Model.next_for(self, customer: Customer) -> Text {
  past = @sent_for(customer)
  if past.any(each => each.status() == "settled") { return "recurring" }
  if past.any(each => each.is_first and each.status() == "pending") { "held" } else { "first" }
}

fn counted_back<T: Copy + Owned>(items: [T], back: u8) -> T? {
  if items.is_empty() { none } else { items[items.size - 1 - Int(back) % items.size] }
}

// Reads the files that a report names, and checks each one's count and control total.
fn read_filed(report: Str, edit model: Model) -> List<Filed> {
  var filed = List<Filed>()
  lines = report.lines().filter(line => line.starts_with("book/runs/"))
  if not lines.is_empty() { model.run_count += 1 }
  for line in lines {
    path = line.cut(':').0
    contents = read_file(path) else panic("the report names a file that's missing")
    doc = json.parse(contents)
    var entries = List<Filed>()
    for entry in doc.at("entries").items() {
      entries.push(Filed {
        id: entry.at("id").text(),
        mandate: entry.at("mandate").text(),
        sequence: entry.at("sequence").text(),
        cents: entry.at("amount_cents").int(),
        file: "{doc.at("date").text()}_{doc.at("scheme").text()}_{doc.at("creditor").text()}.json",
        path,
      })
    }

    expect doc.at("count").int() == entries.size
    expect doc.at("control_total_cents").int() == entries.sum(entry => entry.cents)
    expect path == "book/runs/{model.run_count.zero_pad(4)}/{entries[0].file}"
    expect not model.run_files.has(path)
    model.run_files[path] = copy contents.bytes
    filed.append(entries)
  }

  filed
}

fn list_rows(number: Int, rows: Rows, model: Model, today: time.Date? = none) -> List<Listed> {
  var listed = List<Listed>()
  for index, row in rows {
    each_row: Listed? = match row {
      :new(debit, day) => Listed { id: "c{number}-{index}", debit, date: day.on(today) }
      :held_again(back, day) => counted_back(model.held, back)
        .map(was => Listed { ..was, date: day?.on(today) else was.date })
      :sent_again(back) => counted_back(model.sent, back)?.listed
      :listed_twice(back) => counted_back(listed, back)
    }

    if each_row is some(found) { listed.push(found) }
  }

  listed
}

fn write_due(listed: [Listed]) {
  write_file("due.csv", due_header + listed.map(each => "{each.line()}\n").join(""))
}

fn play_build(number: Int, round: Round, edit model: Model) {
  listed = list_rows(number, round.rows, model)
  write_due(listed)
  command = "build book due.csv --workers {round.workers}"
  build = run_command(command)

  // A held collection that's listed twice may have been given two dates.
  if listed.any(a => listed.any(b => a.id == b.id and a != b)) {
    expect build.exit_code == 1
    return
  }

  expect build.exit_code == 0
  model.builds.push((command, listed))
  filed = read_filed(build.stdout, edit model)
  model.filed.extend(filed)

  var due = List<Listed>()
  for each in listed {
    if not model.sent.any(sent => sent.listed.id == each.id) { due.push_unique(each) }
  }

  model.held.retain(held => not due.any(each => each.id == held.id))
  expect filed.all(entry => due.any(each => each.id == entry.id))

  for customer in Customer.all {
    next = model.next_for(customer)
    own_due = due.filter(each => each.debit.customer == customer)
    own_filed = filed.filter(each => each.mandate == customer.name)
    expect own_filed.size == match next {
      "recurring" => own_due.size
      "first" => min(own_due.size, 1)
      else => 0
    }

    for each in own_due {
      entry = own_filed.first_where(entry => entry.id == each.id) else {
        model.held.push(each)
        continue
      }

      is_first = next == "first"
      expect entry.sequence == next
      expect entry.cents == each.debit.cents and entry.file == each.file()
      if is_first { expect own_due.all(other => other.date >= each.date) }

      model.sent.push(Sent { listed: each, is_first })
    }
  }

  // Everything that was filed was matched with a due collection of its own.
  expect filed.all(entry => model.sent.count(sent => sent.listed.id == entry.id) == 1)
}

fn play_results(answers: Answers, edit sent: List<Sent>) {
  if sent.is_empty() { return }
  var answered = copy sent, text = "id,outcome\n"
  for (back, answer) in answers {
    edit target = answered[sent.size - 1 - Int(back) % sent.size]
    target.answers.push(answer)
    text += "{target.listed.id},{answer}\n"
  }

  is_contradictory = answered.any(
    each => each.answers.has(:rejected) and each.answers.any(answer => answer is not :rejected)
  )
  write_file("results.csv", text)
  expect run_command("results book results.csv").exit_code == if is_contradictory { 1 } else { 0 }
  if not is_contradictory { sent = answered }
}

fn play_corrections(corrections: Corrections, edit sent: List<Sent>) {
  if sent.is_empty() { return }
  var corrected = copy sent, rows = List<(Text, Text)>()
  for (back, answer) in corrections {
    edit target = corrected[sent.size - 1 - Int(back) % sent.size]
    target.answers = if answer is some(given) { [given] } else { [] }
    target.was_corrected = true
    rows.push((target.listed.id, target.status()))
  }

  var at_fault = rows.filter(a => rows.any(b => a.0 == b.0 and a.1 != b.1)).map(row => row.0)
  for customer in Customer.all {
    waiting = corrected.filter(
      each => each.listed.debit.customer == customer
        and each.is_first
        and each.status() == "pending"
    )
    if waiting.size > 1 {
      at_fault.append(
        waiting
          .filter(each => not sent.any(was => was.line() == each.line()))
          .map(each => each.listed.id)
      )
    }
  }

  write_file("fix.csv", "id,outcome\n" + rows.map(((id, status)) => "{id},{status}\n").join(""))
  run = run_command("correct book fix.csv")
  if not at_fault.is_empty() {
    expect run.exit_code == 1 and run.stdout == ""
    expect at_fault.any(id => run.stderr.contains(" {id} "))
    return
  }

  changed = corrected.count(each => not sent.any(was => was.line() == each.line()))
  expect run == CommandResult {
    stdout: "corrected: {changed} changed, {rows.size - changed} already right\n",
  }

  sent = corrected
}

fn sorted_rows(path: Str) -> List<Text> {
  contents = contents_of(path)
  contents.lines()[1..].map(row => "{row}").sorted()
}

fn expect_book_agrees(model: Model) {
  expect sorted_rows("book/history.csv") == model.sent.map(each => each.line()).sorted()
  expect sorted_rows("book/held.csv") == model.held.map(each => each.line()).sorted()

  // runs/ has just the files that were reported, as they were then.
  var run_files = all_files()
  run_files.retain((path, _) => path.starts_with("book/runs/"))
  expect run_files == model.run_files

  var status = "mandate,next,pending\n"
  for customer in Customer.all.filter(each => not model.sent_for(each).is_empty()) {
    pending = model.sent_for(customer).count(each => each.status() == "pending")
    status += "{customer},{model.next_for(customer)},{pending}\n"
  }

  expect run_command("status book") == printed(status)
  expect run_command("missing book") == printed(history_header)
}

fn saved_history() -> Text { contents_of("book/history.csv") }

fn play(rounds: [Round], afterwards: fn(Model)) {
  with_files([], () => {
    expect run_command("init book").exit_code == 0
    var model = Model {}
    for number, round in rounds {
      model.backups.push(saved_history())
      play_build(number, round, edit model)
      expect_book_agrees(model)
      model.backups.push(saved_history())
      play_results(round.answers, edit model.sent)
      expect_book_agrees(model)
      model.backups.push(saved_history())
      play_corrections(round.corrections, edit model.sent)
      expect_book_agrees(model)
    }

    afterwards(model)
  })
}

test "the files agree with a plain model of the spec" (rounds: Rounds) with scenarios {
  set_time_limit(120s)
  play(rounds, _ => {})
}

fn pick<T: Copy + Owned>(edit rng: random.Rng, items: [T]) -> T { items[rng.below(items.size)] }

fn any_correction(edit rng: random.Rng) -> Answer? {
  if rng.below(2) == 0 { none } else { pick(edit rng, Answer.all) }
}

fn busy_round(edit rng: random.Rng) -> Round {
  days = [pick(edit rng, Day.all), pick(edit rng, Day.all)]
  rows = List.filled_by(8, _ => match rng.below(8) {
    0 => Row.held_again(u8(rng.below(256)), none)
    1 => Row.held_again(u8(rng.below(256)), pick(edit rng, Day.all))
    2 => Row.sent_again(u8(rng.below(256)))
    3 => Row.listed_twice(u8(rng.below(256)))
    else => Row.new(
      Debit {
        customer: pick(edit rng, Customer.all),
        creditor: pick(edit rng, Creditor.all),
        is_b2b: rng.below(2) == 0,
        cents: 1 + rng.below(100_000),
      },
      pick(edit rng, days),
    )
  })

  answers = List.filled_by(rng.below(3), _ => (u8(rng.below(8)), pick(edit rng, Answer.all)))
  corrections = List.filled_by(rng.below(4), _ => (u8(rng.below(8)), any_correction(edit rng)))
  Round { rows, workers: 1 + rng.below(3), answers, corrections }
}

// Generated rounds are few and short, so they seldom keep a collection held for long.
test "a busy fortnight agrees with the model" with scenarios {
  set_time_limit(120s)
  var rng = random.new(each(0..10))
  play(List.filled_by(14, _ => busy_round(edit rng)), _ => {})
}

// Even busy rounds seldom have one file answer a first and withdraw the answer to another.
test "many corrections to a mandate that has had three firsts agree with the model" with scenarios {
  set_time_limit(120s)
  var rng = random.new(each(0..4))
  debit = Debit { customer: :ann, creditor: :gym, is_b2b: false, cents: 5 }
  attempt = Round {
    rows: [:new(debit, :usual)],
    workers: 1,
    answers: [(0, :returned)],
    corrections: [],
  }

  play([attempt, attempt, attempt], played => {
    var model = played
    for _ in 0..100 {
      play_corrections(
        List.filled_by(3, _ => (u8(rng.below(3)), any_correction(edit rng))),
        edit model.sent,
      )
      expect_book_agrees(model)
    }
  })
}

type Lead = Int where 0 <= it <= 6
type Limit = Int where 0 <= it <= 20
type ClosedDays = List<Limit> where it.size <= 6  // These are counted from today.

data Terms { first_lead: Lead, recurring_lead: Lead, max_ahead: Limit, max_late: Limit }

// A day's round, some days after the last. One in a while is built without the calendar.
data Morning {
  days_on: Lead,
  closed: ClosedDays,
  core: Terms,
  b2b: Terms,
  round: Round,
  is_plain: Bool,
}

type Mornings = List<Morning> where it.size <= 4

fn Terms.cells(self) -> Text { "{@first_lead},{@recurring_lead},{@max_ahead},{@max_late}" }

fn open_day_from(start: time.Date, closed: [time.Date]) -> time.Date {
  var date = start
  while date.weekday() > 5 or closed.has(date) { date = plus(date, 1) }
  date
}

fn bank_date(own: time.Date, lead: Int, today: time.Date, closed: [time.Date]) -> time.Date {
  var date = open_day_from(today, closed)
  for _ in 0..lead { date = open_day_from(plus(date, 1), closed) }
  if own > date { open_day_from(own, closed) } else { date }
}

// What a build by the calendar should do.
data Expected {
  sent: List<Sent> = [],
  held: List<Listed> = [],
  overdue: List<Listed> = [],
  moved: Int = 0,
}

fn Morning.expected(self, today: time.Date, due: [Listed], model: Model) -> Expected {
  closed = @closed.map(days => plus(today, days))
  var expected = Expected {}
  for customer in Customer.all {
    next = model.next_for(customer)
    var ready = List<(Listed, time.Date)>()
    for each in due.filter(each => each.debit.customer == customer and next != "held") {
      terms = if each.debit.is_b2b { @b2b } else { @core }
      lead = if next == "first" { terms.first_lead } else { terms.recurring_lead }
      date = bank_date(each.date, lead, today, closed)
      if time.days_between(each.date, date) > terms.max_late {
        expected.overdue.push(each)
      } else if time.days_between(today, date) <= terms.max_ahead {
        ready.push((each, date))
      }
    }

    if next == "first" and ready.min_by(each => each.0.date) is some(first) { ready = [first] }
    for (each, date) in ready {
      expected.sent.push(Sent { listed: Listed { ..each, date }, is_first: next == "first" })
      if date != each.date { expected.moved += 1 }
    }
  }

  expected.held = due.filter(each => not expected.sent.any(sent => sent.listed.id == each.id))
  expected.overdue.sort_by(each => (each.date, each.id[..]))
  expected
}

fn play_daily_build(number: Int, morning: Morning, today: time.Date, edit model: Model) {
  listed = list_rows(number, morning.round.rows, model, today)
  write_due(listed)
  write_file(
    "book/closed.csv",
    "date\n" + morning.closed.map(days => "{plus(today, days)}\n").join(""),
  )
  write_file(
    "book/schemes.csv",
    schemes_header + "core,{morning.core.cells()}\nb2b,{morning.b2b.cells()}\n",
  )
  command = "build book due.csv --today {today} --workers {morning.round.workers}"
  build = run_command(command)
  if listed.any(a => listed.any(b => a.id == b.id and a != b)) {
    expect build.exit_code == 1
    return
  }

  var due = model.held.filter(held => not listed.any(each => each.id == held.id)), skipped = 0
  due.sort_by(each => (each.date, each.id[..]))
  for each in listed {
    is_repeat = due.has(each) or model.sent.any(sent => sent.listed.id == each.id)
    if is_repeat { skipped += 1 } else { due.push(each) }
  }

  expected = morning.expected(today, due, model)
  var ending = List<Text>()
  if expected.moved > 0 { ending.push("moved: {expected.moved} to a later date") }
  if skipped > 0 {
    ending.push("skipped: {skipped} already sent or listed twice")
  }

  if expected.held.size > 0 { ending.push("held: {expected.held.size} in book/held.csv") }
  for each in expected.overdue { ending.push("overdue: {each.id}") }

  expect build.exit_code == 0
  model.builds.push((command, listed))
  file_count = Set.of(expected.sent.map(sent => sent.listed.file())).size
  expect build.stdout.lines()[max(file_count, 1)..].map(line => "{line}") == ending
  filed = read_filed(build.stdout, edit model)
  expect filed
      .map(entry => (entry.id, entry.file, entry.mandate, entry.sequence == "first", entry.cents))
      .sorted()
    == expected.sent
      .map(
        sent => (
          sent.listed.id,
          sent.listed.file(),
          "{sent.listed.debit.customer}",
          sent.is_first,
          Int(sent.listed.debit.cents),
        )
      )
      .sorted()

  model.filed.extend(filed)
  model.sent.extend(expected.sent)
  model.held = expected.held
  expect_book_agrees(model)

  again = run_command(command)
  expect again.exit_code == 0 and again.stdout.starts_with("no new files")
}

// Runs each build again, both as it was and without the calendar. What's still held may go out.
fn repeat_builds(edit model: Model) {
  var sent_ids = Set.of(model.sent.map(sent => sent.listed.id))
  for (command, listed) in copy model.builds {
    write_due(listed)
    for again in [command, "build book due.csv"] {
      // A row is later than what was sent only if another build has listed it with an earlier date.
      history = saved_history()
      is_later = listed.any(
        each => history.lines()
          .any(row => cell(row, :id) == each.id and cell(row, :date) < "{each.date}")
      )
      build = run_command(again)
      expect build.exit_code == if is_later { 1 } else { 0 }
      for entry in read_filed(build.stdout, edit model) { expect sent_ids.add(entry.id) }
    }
  }
}

fn play_mornings(mornings: [Morning]) {
  with_files([], () => {
    expect run_command("init book").exit_code == 0
    var model = Model {}, today = time.Date { year: 2026, month: 12, day: 21 }
    for number, morning in mornings {
      today = plus(today, morning.days_on)
      if morning.is_plain {
        play_build(number, morning.round, edit model)
      } else {
        play_daily_build(number, morning, today, edit model)
      }

      play_results(morning.round.answers, edit model.sent)
      expect_book_agrees(model)
      play_corrections(morning.round.corrections, edit model.sent)
      expect_book_agrees(model)
    }

    repeat_builds(edit model)
  })
}

test "builds by the calendar agree with a plain model of the daily routine" (mornings: Mornings)
    with scenarios {
  set_time_limit(120s)
  play_mornings(mornings)
}

fn any_terms(edit rng: random.Rng) -> Terms {
  Terms {
    first_lead: rng.below(7),
    recurring_lead: rng.below(7),
    max_ahead: rng.below(21),
    max_late: rng.below(21),
  }
}

test "a busy month of builds by the calendar agrees with the model" with scenarios {
  set_time_limit(120s)
  var rng = random.new(each(0..20))
  play_mornings(List.filled_by(12, _ => Morning {
    days_on: rng.below(7),
    closed: List.filled_by(rng.below(7), _ => rng.below(21)),
    core: any_terms(edit rng),
    b2b: any_terms(edit rng),
    round: busy_round(edit rng),
    is_plain: rng.below(6) == 0,
  }))
}

// The columns that a sent file has too, in history.csv's order.
type Column = id | mandate | creditor | date | scheme | amount | sequence

// How history.csv comes to forget. A number picks a backup or a row, counted back from the last.
type Loss = backup(u8) | row(u8) | cell(u8, Column)

fn misstated(row: Str, column: Column) -> Text {
  var cells = row.split(',').map(cell => "{cell}")
  was = copy cells[Int(column)]
  cells[Int(column)] = match column {
    :id | :mandate | :creditor | :scheme => was.upper_ascii()
    :date => "2001-02-03"
    :amount => "{was}0"
    :sequence => if was == "first" { "recurring" } else { "first" }
  }

  // A second pending first would be refused for its own sake.
  if column is :sequence { cells[7] = "settled" }
  cells.join(",")
}

fn Loss.make(self, model: Model) {
  was = saved_history()
  rows = was.lines()[1..].map(row => "{row}")
  write_file("book/history.csv", match self {
    :backup(back) => counted_back(model.backups, back) else return
    :row(back) => was.replace("{counted_back(rows, back) else return}\n", "")
    :cell(back, column) => {
      row = counted_back(rows, back) else return
      was.replace(row, misstated(row, column))
    }
  })
}

fn Model.sent_as(self, entry: Filed) -> Sent {
  @sent.first_where(each => each.listed.id == entry.id) else panic("all that's filed is sent")
}

// The entries that have no row in history.csv, whatever its status.
fn Model.missing(self) -> List<Filed> {
  rows = saved_history().lines().map(row => "{row.cut_last(',').0}")
  @filed.filter(entry => not rows.has(@sent_as(entry).line().cut_last(',').0))
}

// Lists all that was ever sent, and expects none of it to go out again.
fn expect_nothing_sent_again(model: Model) {
  write_due(model.sent.map(sent => sent.listed))
  before = all_files()
  missing = model.missing()
  build = run_command("build book due.csv")
  first = missing.first() else {
    expect build.exit_code == 0 and build.stdout.starts_with("no new files")
    return
  }

  expect build.exit_code == 1 and build.stdout == ""
  expect build.stderr.contains("{missing.size} sent")
  expect build.stderr.contains("{first.id} in {first.path}")
  expect all_files() == before
}

fn cell(row: Str, column: Column) -> Str { row.split(',').list()[Int(column)] }

// Follows README.md's repair, with the rows that `missing` listed.
fn repair(listed: [Str], model: Model) {
  var rows = Map<Text, Text>()
  for row in saved_history().lines()[1..] { rows[cell(row, :id)] = row }
  for row in listed { rows[cell(row, :id)] = row }
  rows.retain((id, _) => model.sent.any(sent => sent.listed.id == id))

  for customer in Customer.all {
    firsts =
      model.sent_for(customer).filter(sent => rows[sent.listed.id].ends_with(",first,pending"))
    left_pending = firsts.find_where(first => first.status() == "pending") else (firsts.size - 1)
    for at, first in firsts {
      if at != left_pending { rows[first.listed.id] = first.line() }
    }
  }

  write_file("book/history.csv", history_header + rows.map((_, row) => "{row}\n").join(""))
  expect run_command("missing book") == printed(history_header)

  results = model.sent
    .filter(sent => not sent.was_corrected)
    .flat_map(sent => sent.answers.map(answer => "{sent.listed.id},{answer}\n"))
  write_file("results.csv", "id,outcome\n" + results.join(""))
  expect run_command("results book results.csv").exit_code == 0

  fixes =
    model.sent.filter(sent => sent.was_corrected).map(sent => "{sent.listed.id},{sent.status()}\n")
  write_file("fix.csv", "id,outcome\n" + fixes.join(""))
  expect run_command("correct book fix.csv").exit_code == 0
}

fn play_loss(loss: Loss, model: Model) {
  loss.make(model)
  expect_nothing_sent_again(model)

  rows = model.missing().map(entry => Sent { ..model.sent_as(entry), answers: [] }.line() + "\n")
  listed = run_command("missing book")
  expect listed == printed(history_header + rows.join(""))

  repair(listed.stdout.lines()[1..], model)
  expect_book_agrees(model)
  expect_nothing_sent_again(model)
}

test "whatever the history forgets, nothing is sent again, and the repair restores it" (
  rounds: Rounds,
  loss: Loss,
) with scenarios {
  set_time_limit(120s)
  play(rounds, model => play_loss(loss, model))
}

test "after each kind of loss in a busy book, nothing is sent again, and the repair restores it"
    with scenarios {
  set_time_limit(120s)
  var rng = random.new(each(0..4))
  back = u8(rng.below(256))
  loss =
    each([Loss.backup(back), Loss.row(back)] + Column.all.map(column => Loss.cell(back, column)))
  play(List.filled_by(6, _ => busy_round(edit rng)), model => play_loss(loss, model))
}
