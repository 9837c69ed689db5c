// Returns the questions that take the name's ending for an extension.
fn taken_by(name: Str) -> Text {
  [
    ("of_address", of_address(name) is not none),
    ("is_in_text", is_in_text(name)),
    ("surely_ends", surely_ends(name)),
    ("may_be", may_be(last_ending(name) else "")),
    ("looks_whole", looks_whole(Name(name))),
  ]
    .filter(it => it.1)
    .map(it => it.0)
    .join(" ")
}

test taken_by {
  "setup.pdf"     => "of_address is_in_text surely_ends may_be looks_whole"
  "отчёт.док"     => "of_address is_in_text may_be looks_whole"
  "kit.7z"        => "of_address may_be looks_whole"
  "fw-1.0b"       => "of_address may_be looks_whole"
  "tool-4.0-beta" => "of_address may_be"
  "No. 5 pump"    => "of_address looks_whole"
  "disk.001"      => "looks_whole"
  "setup-2.1"     => ""
  "readme"        => ""
}
