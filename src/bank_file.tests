import ./samples { january }

fn entry(id: Id, amount_cents: Cents) -> Entry {
  Entry { id, mandate: "m-{id}", sequence: :first, amount_cents }
}

test "a file lists its entries under their count and total" {
  var file = BankFile.new("acme", january(11), "core")
  file.add(entry("a", 1250))
  file.add(entry("b", 99))
  expect file.contents()
    == `{"creditor":"acme","date":"2027-01-11","scheme":"core",`
      + `"count":2,"control_total_cents":1349,"entries":[`
      + `{"id":"a","mandate":"m-a","sequence":"first","amount_cents":1250},`
      + `{"id":"b","mandate":"m-b","sequence":"first","amount_cents":99}]}`
}

test "a total that doesn't fit is refused" {
  var file = BankFile.new("acme", january(11), "core")
  file.add(entry("a", Int.max_value()))
  expect file.add(entry("b", 1)) fails TotalTooLarge { file_name: "2027-01-11_core_acme.json" }
}

fn name_for(scheme: Id, creditor: Id) -> Text { BankFile.new(creditor, january(11), scheme).name() }

test name_for {
  "core", "acme"   => "2027-01-11_core_acme.json"
  "a_b", "c"       => "2027-01-11_a%5Fb_c.json"
  "a", "b_c"       => "2027-01-11_a_b%5Fc.json"
  "a", "b%5Fc"     => "2027-01-11_a_b%255Fc.json"
  "core", "../etc" => "2027-01-11_core_..%2Fetc.json"
}

test "a file's name gives back its scheme and creditor, unless it was cut short" (
  scheme: Id,
  creditor: Id,
) {
  name = name_for(scheme, creditor)
  expect name.size <= 255 and not name.contains("/")
  if name.contains("+") {
    expect name.size == 255 and 3 * (scheme.size + creditor.size) > 255 - "2027-01-11__.json".size
  } else {
    parts = name.trim_suffix(".json").split('_').list()
    expect parts.size == 3
    expect parts[1].percent_decode() == scheme and parts[2].percent_decode() == creditor
  }
}

test "only a name that's too long for a disk is cut short" {
  fits = "c".repeat(234)
  expect name_for("core", fits) == "2027-01-11_core_{fits}.json"
  (a, b) = (name_for("core", "{fits}a"), name_for("core", "{fits}b"))
  expect a.size == 255 and b.size == 255 and a != b
  expect a.starts_with("2027-01-11_core_ccc") and a.ends_with(".json")
}
