import ./samples { SampleName, SampleSave, put_file, searched_addresses, state_after, state_of }

fn found_in(files: Str, link: Str) -> Text {
  matches = find(state_of(files), :public, Readings(link)).matches
  matches.map(it => "{it.target.text} {it.likeness.name}").sorted().join(", ")
}

test found_in {
  "a.pdf", ""                                      => ""
  "a_b.pdf", "a%5Fb.pdf."                          => "a_b.pdf repaired"
  "oil.pdf", "0I1.pdf"                             => "oil.pdf misread"
  "a.pdf staff:A.pdf customers:a.png", "a.p"       => "a.pdf cut_off"

  // The least repaired reading that's an address is taken, unless it's hidden.
  "a%5Fb a_b", "a%255Fb"                           => "a%5Fb repaired"
  "staff:a%5Fb a_b", "a%255Fb"                     => "a_b repaired"

  // A former address leads on to the current one, unless that's another version.
  "old.pdf>new.pdf", "OLD.pdf"                     => "new.pdf respelled"
  "a-1.pdf>a-2.pdf", "A-1.pdf"                     => "a-1.pdf respelled"

  "x/fax/manual.pdf x/tv/manual.pdf", "downloads/tv/manual.pdf" => "x/tv/manual.pdf moved"
  "x/fax/manual.pdf x/tv/manual.pdf", "manual.pdf" => "x/fax/manual.pdf moved, x/tv/manual.pdf moved"
}

test "the indexes find what a look at every address finds" (
  saves: [SampleSave],
  clearance: Audience,
  typed: SampleName,
) {
  state = state_after(saves)
  link = Name(typed.text())
  var close = Set<Text>(), moved = Set<Text>()
  for address in searched_addresses(saves, clearance) {
    found = likeness.compare(link, Name(address)) else continue
    _ = if found is :moved { moved.add(address) } else { close.add(address) }
  }

  indexed = Set.of(nearby.close_addresses(state.addresses, leads.shelves_for(clearance), link))
  _ = close.add(link.text)
  expect indexed.has_all(close) and close.union(moved).has_all(indexed)
  if close.size == 1 and not state.addresses.has(link.text) {
    expect indexed.has_any(moved) == (moved.size > 0)
  }
}

test "a crowd of close files hides neither a withdrawn one nor the exact one" {
  var state = state_of("readme !readme-zzz")
  for i in 0..50 {
    put_file(edit state, "hidden {i}", "readme-a{i}", :staff)
    put_file(edit state, "twin {i}", "README{"-".repeat(i)}")
  }

  matches = find(state, :public, Readings("readme.")).matches
  expect matches.any(it => it.is_withdrawn) and matches.any(it => it.likeness is :repaired)
}

test "the longest links are searched for, or found to resemble nothing" {
  state = state_of("{"a".repeat(255)} {"\u{fdfa}".repeat(85)}")
  expect find(state, :staff, Readings("a".repeat(256))).matches.size == 1
  for unit in ["a", "\u{fdfa}", "a/", "1-", "%25"] {
    expect find(state, :staff, Readings(unit.repeat(each(1_024, 4_096) / unit.size))).matches
      .is_empty()
  }
}

data Typo { at: u8, removed: Bool, added: Char? }

test "two typos in a file name never hide it" (first: Typo, second: Typo) {
  var letters = "quickstartpdf".char_list()
  for typo in [first, second] {
    at = Int(typo.at) % letters.size
    if typo.removed { _ = letters.remove(at) }
    if typo.added is some(c) { letters.insert(at, Char(u8('a' + Int(c) % 26))) }
  }

  link = "guides/{letters.map(c => "{c}").join("")}"
  expect find(state_of("guides/quick-start.pdf"), :public, Readings(link)).matches.size == 1
}
