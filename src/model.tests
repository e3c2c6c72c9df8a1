// Plays generated days of collections and results through the real main, and compares each file
// with a plain model of the spec. The model calls none of the program's code.
import json
import server/scenarios { read_file, run_command, write_file }
import ./main

type Customer = ann | bo | cy
type Creditor = gym | pool | spa
type Answer = settled | returned | rejected
type Amount = Int where 1 <= it <= 100_000
type Day = Int where 11 <= it <= 12
type Workers = Int where 1 <= it <= 3

data Debit { customer: Customer, creditor: Creditor, day: Day, is_b2b: Bool, cents: Amount }

// Each answer is for one of the collections sent so far, counted back from the last.
data Round { debits: Debits, workers: Workers, answers: Answers }

type Debits = List<Debit> where it.size <= 6
type Answers = List<(u8, Answer)> where it.size <= 6
type Rounds = List<Round> where it.size <= 4

data Sent { id: Text, customer: Customer, is_first: Bool, answers: List<Answer> = [] }

// What the files say of one collection.
data Filed { id: Text, mandate: Text, sequence: Text, cents: Int, file: Text }

fn Debit.file(self) -> Text { "2027-01-{@day}_{@scheme()}_{@creditor}.json" }

fn Debit.scheme(self) -> Text {
  if @is_b2b { "b2b" } else { "core" }
}

// Reads the files that a report names, and checks each one's count and control total.
fn read_filed(report: Str) -> List<Filed> {
  var filed = List<Filed>()
  for line in report.lines().filter(line => line.starts_with("book/runs/")) {
    path = line.cut(':').0
    contents = read_file(path) else panic("the report names a file that's missing")
    doc = json.parse(contents)
    var entries = List<Filed>()
    for entry in doc.at("entries").items() {
      entries.push(Filed {
        id: entry.at("id").text(),
        mandate: entry.at("mandate").text(),
        sequence: entry.at("sequence").text(),
        cents: entry.at("amount_cents").int(),
        file: "{doc.at("date").text()}_{doc.at("scheme").text()}_{doc.at("creditor").text()}.json",
      })
    }

    expect doc.at("count").int() == entries.size
    expect doc.at("control_total_cents").int() == entries.sum(entry => entry.cents)
    expect path.ends_with("/{entries[0].file}")
    filed.append(entries)
  }

  filed
}

fn play_build(number: Int, round: Round, edit sent: List<Sent>, edit held: List<Text>) {
  var due = List<(Text, Debit)>(), text = "id,mandate,creditor,date,scheme,amount_cents\n"
  for index, debit in round.debits {
    id = "c{number}-{index}"
    due.push((id, debit))
    text += "{id},{debit.customer},{debit.creditor},2027-01-{debit.day},{debit.scheme()},{debit.cents}\n"
  }

  write_file("due.csv", text)
  build = run_command("build book due.csv --workers {round.workers}")
  expect build.exit_code == 0
  filed = read_filed(build.stdout)

  for customer in Customer.all {
    past = sent.filter(each => each.customer == customer)
    own_due = due.filter(((_, debit)) => debit.customer == customer)
    own_filed = filed.filter(each => each.mandate == customer.name)
    is_first = not past.any(each => each.answers.has(:settled) and not each.answers.has(:returned))
    if not is_first {
      expect own_filed.size == own_due.size
    } else if past.any(each => each.is_first and each.answers.is_empty()) {
      expect own_filed.is_empty()
    } else {
      expect own_filed.size == min(own_due.size, 1)
    }

    for (id, debit) in own_due {
      entry = own_filed.first_where(each => each.id == id) else {
        held.push(id)
        continue
      }

      expect entry.sequence == if is_first { "first" } else { "recurring" }
      expect entry.cents == debit.cents and entry.file == debit.file()
      if is_first { expect own_due.all(((_, other)) => other.day >= debit.day) }
      sent.push(Sent { id, customer, is_first })
    }
  }

  held_rows = read_file("book/held.csv") else panic("a build writes held.csv")
  expect held_rows.lines()[1..].map(row => "{row.cut(',').0}").sorted() == held.sorted()
}

fn play_results(answers: Answers, edit sent: List<Sent>) {
  if sent.is_empty() { return }
  var answered = copy sent, text = "id,outcome\n"
  for (back, answer) in answers {
    edit target = answered[sent.size - 1 - Int(back) % sent.size]
    target.answers.push(answer)
    text += "{target.id},{answer}\n"
  }

  is_contradictory = answered.any(
    each => each.answers.has(:rejected) and each.answers.any(answer => answer is not :rejected)
  )
  write_file("results.csv", text)
  expect run_command("results book results.csv").exit_code == if is_contradictory { 1 } else { 0 }
  if not is_contradictory { sent = answered }
}

test "the files agree with a plain model of the spec" (rounds: Rounds) with scenarios {
  set_time_limit(120s)
  scenarios.run(main.main, autostart: false, () => {
    expect run_command("init book").exit_code == 0
    var sent = List<Sent>(), held = List<Text>()
    for number, round in rounds {
      play_build(number, round, edit sent, edit held)
      play_results(round.answers, edit sent)
    }
  })
}
