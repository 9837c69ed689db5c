// What a link gets, from a state in memory. The tests for pins, run-on text, versions, revisions
// and privacy are in files of their own.
import ./answers { public_answer, summary }
import ./names { numbers_of }
import ./samples {
  Damage, SampleCorrection, SampleSave, add_correction, add_corrections, put_file,
  searched_addresses, state_after, state_of,
}

test public_answer {
  // An exact address wins, even a former, a withdrawn or a hidden one.
  "a.pdf A.pdf", "A.pdf"                            => "file A.pdf"
  "a.pdf a.pdf.", "a.pdf."                          => "file a.pdf."
  "a.pdf A.pdf>b.pdf", "A.pdf"                      => "renamed b.pdf"
  "a.pdf !A.pdf", "A.pdf"                           => "withdrawn A.pdf"
  "a.pdf staff:A.pdf", "A.pdf"                      => "ask [a.pdf]"
  "a.pdf !staff:A.pdf", "A.pdf"                     => "ask [a.pdf]"

  // A damaged link to a withdrawn file doesn't lead to its twin.
  "a_b.pdf !a-b.pdf", "a%2Db.pdf"                   => "withdrawn a-b.pdf"
  "a_b.pdf !a-b.pdf", "A-B.pdf"                     => "ask [!a-b.pdf a_b.pdf]"
  "setup-2.pdf !setup-1.pdf", "Setup-1.pdf"         => "withdrawn setup-1.pdf"
  "setup-2.pdf !setup-1.pdf", "Setup-2.pdf"         => "guessed setup-2.pdf"
  "!old.pdf>new.pdf", "old.pd"                      => "withdrawn new.pdf"

  // Nor does it if either address only looks damaged, so that a repair turns one into the other.
  "a_b.pdf !a%5Fb.pdf", "A%5Fb.pdf"                 => "ask [a_b.pdf]"
  "a_b.pdf !a%5Fb.pdf", "a%5Fb.pdf."                => "withdrawn a%5Fb.pdf"
  "a_b.pdf !a%5Fb.pdf", "a%5Fb.pd"                  => "ask [a_b.pdf !a%5Fb.pdf]"
  "a_b.pdf !a%5Fb.pdf", "a%5Fb.pdf&from=mail"       => "withdrawn a%5Fb.pdf"
  "x/a_b.pdf !x/a%5Fb.pdf", "x\\a%5Fb.pdf"          => "withdrawn x/a%5Fb.pdf"
  "a%5Fb.pdf !a_b.pdf", "a%255Fb.pdf"               => "ask [a%5Fb.pdf]"
  "q&a.pdf !q&amp;a.pdf", "Q&amp;a.pdf"             => "ask [q&a.pdf !q&amp;a.pdf]"
  "café.pdf !cafÃ©.pdf", "cafÃ©.pd"                 => "ask [café.pdf !cafÃ©.pdf]"
  "a_b.pdf !staff:a%5Fb.pdf", "A%5Fb.pdf"           => "guessed a_b.pdf"
  "!setup.zip.sig", "setup.zip."                    => "ask [!setup.zip.sig]"

  // An address that only looks damaged is rescued like any other.
  "!a%20b.pdf", "a%20b.pdf)."                       => "withdrawn a%20b.pdf"
  "!a%20b.pdf", "A%20B.pdf"                         => "withdrawn a%20b.pdf"
  "user%20guide.pdf", "user%20guide.p"              => "guessed user%20guide.pdf"
  "a_b.pdf a%5Fb.pdf", "a%5Fb.pdf."                 => "guessed a%5Fb.pdf"

  // A hidden file doesn't make a case doubtful.
  "setup.pdf staff:setup.png", "setup.p"            => "guessed setup.pdf"
  "setup-1.pdf>setup-2.pdf", "setup-1.pd"           => "guessed setup-1.pdf"

  // Nor does a name that the caller could never see, unless that's what they sent.
  "setup.pdf staff:setup.png>public:b", "setup.p"   => "guessed setup.pdf"
  "setup.pdf !staff:setup.png>public:b", "setup.p"  => "guessed setup.pdf"
  "staff:plan.pdf>public:b", "Plan.pdf"             => "ask []"
  "staff:plan.pdf>public:b", "plan%2Epdf)."         => "guessed b"
  "plan.pdf~ !staff:plan.pdf>public:b", "plan.pdf." => "withdrawn b"
  "q&amp;a !staff:q&a>public:b", "q&amp;a."         => "ask [q&amp;a !b]"
  "staff:plan.pdf>public:b>plan.pdf>b", "Plan.pdf"  => "guessed b"

  // What looks like a glued-on tail may be the part of the name that has its version.
  "spec[draft].pdf", "spec[draft](v2).pdf"          => "ask []"
  "manual.pdf manual#rev=3.pdf", "manual#rev=2.pdf" => "ask []"
  "manual#rev=2.pdf", "Manual#rev=2.pdf&from=mail"  => "guessed manual#rev=2.pdf"
  "manual.pdf", "manual.pdf&from=2027.html"         => "guessed manual.pdf"
  "readme", "readme&utm_campaign=2027"              => "guessed readme"

  // Only a typo that's otherwise clear looks for withdrawn namesakes in other folders.
  "!guides/en/a !x/a", "guids/en/a"                 => "ask [!guides/en/a !x/a]"
  "!x/a>guides/en/a", "guids/en/a"                  => "withdrawn guides/en/a"
  "x/setp>x/setup !setp", "y/x/setp"                => "ask [x/setup]"
  "y/x/setp>x/setup !setp", "x/setp"                => "ask [x/setup !setp]"
  "guides/en/a grids/en/a !x/a", "guids/en/a"       => "ask [grids/en/a guides/en/a]"
  "guides/en/a !staff:x/a>public:b", "guids/en/a"   => "guessed guides/en/a"

  // A version may be a Roman numeral.
  "eos-MarkIII.pdf", "eos-MarkII.pdf"               => "ask [eos-MarkIII.pdf]"
  "eos-mark-III.pdf", "eos-mark-II"                 => "ask [eos-mark-III.pdf]"
  "eos-mark-III.pdf", "eos-mark-III"                => "guessed eos-mark-III.pdf"
  "guide-MarkII.pdf", "gude-MarkII.pdf"             => "guessed guide-MarkII.pdf"

  // A revision letter counts in any of a file's addresses, unless another fits better.
  "pumprevbguide>PumpRevBGuide", "PumpRevAGuide"    => "ask [PumpRevBGuide]"
  "PumpRevBGuide>pumprevbguide", "PumpRevAGuide"    => "ask [pumprevbguide]"
  "manual-revB.pdf>manual-rev-b.pdf", "manual-rev"  => "ask [manual-rev-b.pdf]"
  "PumpRevAGuide>PumpRevBGuide", "pump-rev-a-guide" => "guessed PumpRevBGuide"

  // A label counts in the address that matched, and in the one that the file has now.
  "tool-4.0beta.zip", "tool-4.0"                    => "ask [tool-4.0beta.zip]"
  "tool-4.0-beta.zip>tool.zip", "tool-4.0"          => "ask [tool-4.0-beta.zip]"
  "tool-4.0.zip>tool-4.0-beta.zip", "tool-4.0"      => "ask [tool-4.0-beta.zip]"
  "tool-4.0-beta.zip>tool-4.0.zip", "tool-4.0"      => "guessed tool-4.0.zip"
  "tool-4.0.zip>kit-4.0-beta.zip", "tool-4.0"       => "guessed kit-4.0-beta.zip"
}

test "any text at all gets an answer" (link: Text) {
  expect resolve(state_of("a.pdf b/1.pdf"), :public, link) is not :withdrawn(_, _)
}

fn corrected_answer(files: Str, link: Str) -> Text {
  var state = state_of(files)
  for (from, to) in [
    ("old/", "new/"),
    ("old/", "tv/"),
    ("new/", "old/"),
    ("", "top/"),
    ("v1/", "v2/"),
  ] {
    add_correction(edit state, from, to)
  }

  summary(resolve(state, :public, link))
}

test corrected_answer {
  "new/a/b.pdf", "old/a/b.pdf"            => "guessed new/a/b.pdf"
  "new/a.pdf", "OLD%2FA.pdf."             => "guessed new/a.pdf"
  "tv/a.pdf fax/a.pdf", "old/a.pdf"       => "guessed tv/a.pdf"
  "top/a.pdf", "a.pdf"                    => "guessed top/a.pdf"
  "new/a.pdf tv/a.pdf", "old/a.pdf"       => "ask [new/a.pdf tv/a.pdf]"
  "tv/a.pdf", "new/a.pdf"                 => "ask [tv/a.pdf]"
  "new/er/a.pdf", "older/a.pdf"           => "ask [new/er/a.pdf]"

  // A correction is held to the same rules as any guess.
  "old/a.pdf new/a.pdf", "old/a.pdf"      => "file old/a.pdf"
  "old/a.pdf new/a.pdf", "old/A.pdf"      => "guessed old/a.pdf"
  "!old/a.pdf new/a.pdf", "old/a.pdf"     => "withdrawn old/a.pdf"
  "!old/a.pdf new/a.pd", "old/a.pd"       => "ask [new/a.pd !old/a.pdf]"
  "!new/a.pdf", "old/a.pdf"               => "withdrawn new/a.pdf"
  "new/q&a !new/q&amp;a", "old/q&amp;a"   => "ask [new/q&a !new/q&amp;a]"
  "new/a.doc !new/a.docx", "old/a.doc"    => "ask [new/a.doc !new/a.docx]"
  "!new/a.doc !new/a.docx", "old/a.doc"   => "withdrawn new/a.doc"
  "staff:new/a.pdf", "old/a.pdf"          => "ask []"
  "staff:new/a.pdf>public:b", "old/a.pdf" => "ask []"
  "v2/a.pdf", "v1/a.pdf"                  => "ask []"
}

test "a link to a withdrawn file leads to no other, however it's damaged" (saves: [SampleSave]) {
  state = state_after(saves)
  for address in state.addresses.all().keys() {
    if state.readable_at(:staff, address)?.1.withdrawal is none { continue }
    var links: List<Text> = [
      address.upper_ascii(),
      address.percent_encode(),
      "{address}.",
      address.replace("l", "I"),
    ]
    for size in 1..address.size { links.push(address.first_bytes(size)) }
    for link in links { expect resolve(state, :staff, link) is not :guessed(_) }
  }
}

test "a mistyped link to a withdrawn file leads to no other, whoever asks" (
  saves: [SampleSave],
  corrections: [SampleCorrection],
  clearance: Audience,
  at: u8,
  then: Damage?,
) {
  var state = state_after(saves)
  add_corrections(edit state, corrections)
  for address in searched_addresses(saves, clearance) {
    if state.readable_at(clearance, address)?.1.withdrawal is none { continue }
    for typo in [Damage.left_out(at), :swapped(at)] {
      mistyped = typo.applied_to(address)

      // A typo in a number makes it a link to another version.
      if numbers_of(mistyped) != numbers_of(address) { continue }
      link = match then {
        some(damage) if damage is :upper_case | :encoded | :sentence_end | :glued_parameter =>
          damage.applied_to(mistyped)
        else => mistyped
      }

      expect resolve(state, clearance, link) is not :guessed(_)
    }
  }
}

// The folders of other manuals, at every depth.
table Place | folder: Str {
  top       | ""
  printer   | "printer/"
  deeper    | "printer/old/"
  language  | "fax/en/"
  deepest   | "old/printer/en/"
  numbered  | "printer-2/"
}

data Namesake { place: Place, audience: Audience, is_withdrawn: Bool, is_renamed: Bool }

test "a typo is redirected unless a withdrawn file that may be read has its name and numbers" (
  drawn: [Namesake],
  clearance: Audience,
) {
  var state = state_of("painter/en/manual.pdf"), is_doubtful = false
  for i in 0..each(0, 25) {
    address = "crowd{"x".repeat(i)}/printer/en/manual.pdf"
    put_file(edit state, address, address)
  }

  for it in drawn {
    address = "{it.place.folder}manual.pdf"
    if state.addresses.has(address) { continue }
    put_file(edit state, address, address, it.audience, it.is_withdrawn)
    if it.is_renamed {
      put_file(edit state, address, it.place.name, it.audience, it.is_withdrawn)
    }

    if it.is_withdrawn and Int(it.audience) <= Int(clearance) and it.place is not :numbered {
      is_doubtful = true
    }
  }

  verb = if is_doubtful { "ask [" } else { "guessed " }
  for link in ["printer/en/manual.pdf", "Printer%2Fen%2FManual.PDF).", "panter/en/manual.pdf"] {
    expect summary(resolve(state, clearance, link)).starts_with("{verb}painter/en/manual.pdf")
  }
}

// Each pair is an address that only looks damaged, and what a repair makes of it.
fn twins() -> (Str, Str) {
  each(
    ("a%20b.pdf", "a b.pdf"),
    ("caf%E9.pdf", "café.pdf"),
    ("q&amp;a.pdf", "q&a.pdf"),
    ("cafÃ©.pdf", "café.pdf"),
    ("a.pdf&b=c", "a.pdf"),
    ("a.pdf.", "a.pdf"),
  )
}

test "a link to a withdrawn file leads to no twin, directly or by a correction" {
  (odd, plain) = twins()
  (withdrawn, live) = each((odd, plain), (plain, odd))
  var state = State()
  put_file(edit state, "withdrawn", "new/{withdrawn}", is_withdrawn: true)
  put_file(edit state, "live", "new/{live}")
  for from in ["old/", ""] { add_correction(edit state, from, "new/") }
  for folder in ["new/", "old/", ""] {
    for damage in [Damage.upper_case, :encoded, :backslashes, :sentence_end, :glued_parameter] {
      link = damage.applied_to("{folder}{withdrawn}")
      if not state.addresses.has(link) { expect resolve(state, :public, link) is not :guessed(_) }
    }
  }
}

test "a file that's alone is reached after any simple damage, whatever its address looks like" {
  (odd, plain) = twins()
  address = "guides/printer-{each(odd, plain)}"
  for is_withdrawn in [false, true] {
    var state = State()
    put_file(edit state, "only", address, is_withdrawn: is_withdrawn)
    expected = "{if is_withdrawn { "withdrawn" } else { "guessed" }} {address}"
    for link in [address.replace("guides", "GUIDES"), address.percent_encode(), "{address})!"] {
      // Once its tail is dropped this link seems cut off, and the whole of it only raises a doubt.
      // Before a bracket, though, it's a whole address with run-on text.
      is_doubtful = is_withdrawn and link.ends_with("&b=c")
      answer = summary(resolve(state, :public, link))
      expect answer == if is_doubtful { "ask [!{address}]" } else { expected }
    }
  }
}

test "a link is read with the fewest layers of HTML's escapes undone, and four at most" {
  (folder, end) = (each("", "a%20b/"), each("", ")."))
  addresses = List.filled_by(7, layers => "{folder}q&{"amp;".repeat(layers)}a")
  for stored in 0..6 {
    state = state_of(addresses[..=stored].join(" "))
    for sent in stored + 1..addresses.size {
      answer = summary(resolve(state, :public, addresses[sent] + end))
      expect answer == if sent - stored <= 4 { "guessed {addresses[stored]}" } else { "ask []" }
    }
  }
}
