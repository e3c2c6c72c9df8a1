import ./samples { due_columns, due_header, history_header, january, sample, schemes_header }

test "columns are found by name, in a file as a spreadsheet saves it" {
  text =
    "\u{feff}amount_cents,id,mandate,creditor,date,scheme\r\n100,a,\"m,1\",acme,2027-01-11,core\r\n"
  expect parse_collections(text) == [sample("a", "m,1")]
}

test "collections read back as they were written" {
  collections = [sample("007", `say "hi", Süd`, amount_cents: Int.max_value()), sample("=b", "m")]
  expect parse_collections(write_collections(collections)) == collections
}

test "any collections read back as they were written" (collections: List<Collection>) {
  expect parse_collections(write_collections(collections)) == collections
}

test "any history reads back as it was written" (records: List<Record>) {
  var history = History.new()
  for record in records {
    history.add(record) catch _ {}  // A history leaves out a repeated id or a second first.
  }

  expect parse_history(write_history(history)).records == history.records
}

fn problem_in(mandate: Str = "m", date: Str = "2027-01-11", amount: Str = "100") -> Text {
  _ = parse_collections("{due_header}a,{mandate},acme,{date},core,{amount}\n") catch bad {
    return bad.message
  }

  "none"
}

test "an amount is a positive number of whole cents" {
  expect problem_in(amount: "1") == "none"
  expect problem_in(amount: each("0", "-5")) == "amount_cents: must be at least 1, on line 2"
  expect problem_in(amount: "12.00")
    == "amount_cents: must be in cents, with no decimal point, on line 2"
  expect problem_in(amount: "") == "amount_cents: is empty, but must be a whole number, on line 2"
  expect problem_in(amount: each(`"12,00"`, "9223372036854775808"))
    == "amount_cents: must be a whole number, on line 2"
  expect problem_in(amount: "12,00")
    == "a row has a different number of cells than the header, on line 2"
}

test "a date or an id that could be misread is refused" {
  expect problem_in(date: each("2027-02-30", "01/02/2027"))
    == "date: must be a date, such as 2026-01-02, on line 2"
  expect problem_in(mandate: each("", "m ")).starts_with("mandate: can't be blank, or have spaces")
}

test "a header with a missing or unknown column is refused" {
  expect parse_collections(each("", "id,mandate\n", "{due_columns},currency\n")) fails BadTable {
    message: "the header must have these columns: id,mandate,creditor,date,scheme,amount_cents",
    ..,
  }
}

const two_records = """
  id,mandate,creditor,date,scheme,amount_cents,sequence,status
  a,m,acme,2027-01-11,core,100,first,returned
  b,m,acme,2027-01-12,core,100,first,pending

  """

test "a history is written as it was read" {
  expect write_history(parse_history(two_records)) == two_records
  expect write_history(History.new()) == history_header
}

test "a history that breaks the rules is refused" {
  expect parse_history(two_records.replace("returned", "pending")) fails BadTable {
    message: "this mandate has a pending first already, on line 3",
  }

  expect parse_history(two_records.replace("b,m", "a,n")) fails BadTable {
    message: "another collection has this id, on line 3",
  }
}

test "results are applied and counted" {
  var history = parse_history(two_records)
  expect apply_results("id,outcome\na,returned\nb,settled\n", edit history)
    == ResultCounts { new: 1, known: 1 }
  expect history.next_sequence("m") == :recurring
  expect apply_results("id,outcome\nz,settled\n", edit history) fails BadTable {
    message: "no collection with this id was sent, on line 2",
  }
}

test "a scheme's numbers are found by name" {
  text = "max_late,max_ahead,recurring_lead,first_lead,scheme\n365,14,0,5.0,core\n"
  expect parse_schemes(text).get("core")
    == Scheme { scheme: "core", first_lead: 5, recurring_lead: 0, max_ahead: 14, max_late: 365 }
}

test "each of a scheme's numbers is whole, from 0 to 365" {
  var cells: List<Text> = ["core", "5", "2", "14", "10"]
  column = each(1..=4)
  cells[column] = each("-1", "366", "5.5", "", "five")
  expect parse_schemes("{schemes_header}{cells.join(",")}\n") fails BadTable { .. }
}

test "a scheme can't be there twice, even with the same numbers" {
  expect parse_schemes("{schemes_header}core,5,2,14,10\ncore,5,2,14,10\n") fails BadTable {
    message: "the scheme core has a row already, on line 3",
  }
}

test "a closed date may be repeated, but has to be a date" {
  expect parse_closed("date\n2027-01-08\n2027-01-01\n\n2027-01-08\n") == [8, 1, 8].map(january)
  expect parse_closed("date\n2027-02-30\n") fails BadTable {
    message: "date: must be a date, such as 2026-01-02, on line 2",
  }

  expect parse_closed(each("", "2027-01-08\n", "date,name\n")) fails BadTable {
    message: "the header must have these columns: date",
  }
}
