test "two reports have the same effect in either order" {
  status = each(Status.all)
  (a, b) = (each(Outcome.all), each(Outcome.all))
  expect after_both(status, a, b) == after_both(status, b, a)
}

fn after_both(status: Status, a: Outcome, b: Outcome) -> Status? {
  status_after(try status_after(status, a), b)
}

test is_id {
  "M-1"        => true
  "Acme / Süd" => true
  ""           => false
  " M-1"       => false
  "M-1\u{a0}"  => false
  "M\n1"       => false
  "M\u{200b}1" => false
}
