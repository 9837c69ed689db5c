test "the readings go from the link as it was sent to the fully repaired one" {
  readings = Readings("a%2520b.pdf.")
  expect readings.sent == "a%2520b.pdf." and readings.fully_repaired == "a b.pdf"
  expect readings.least_repaired_first()
    == ["a%2520b.pdf.", "a%2520b.pdf", "a%20b.pdf.", "a%20b.pdf", "a b.pdf.", "a b.pdf"]
}

test "where a repair makes a link longer, only the order for pins begins with the link" {
  readings = Readings("éé%E9s")
  expect readings.least_repaired_first()[0] == "Ã©Ã©és"
  expect readings.in_pin_order()[0] == "éé%E9s"
}

test is_less_repaired {
  "a%20b", "a b"     => true
  "a b", "a%20b"     => false
  "a b", "a b"       => false
  "a\\b", "a/b"      => true
  "éé%E9s", "Ã©Ã©és" => true
  "////a", "a."      => false
}
