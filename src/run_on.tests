import ./answers { destination }
import ./lookup
import ./samples { Damage, Save, put_file, state_after }

test is_run_on {
  "a.pdf", " for details" => true
  "a.pdf", ",b"           => true
  "a.pdf", ";b"           => true
  "a.pdf", ")b"           => true
  "a.pdf", "Thanks"       => true
  "a.pdf", ".Thanks"      => true
  "a.pdf", ". Thanks"     => true
  "a.pdf", ".pdf"         => true
  "a.tar.gz", ".gz"       => true

  "a.pdf", ""             => false
  "a.pdf", "thanks"       => false
  "a.pdf", "THANKS"       => false
  "a.pdf", "I am"         => false
  "a.pdf", "Été"          => false
  "a.pdf", "..Thanks"     => false
  "a.pdf", ".. Thanks"    => false
  "a.pdf", "(b)"          => false
  "a.pdf", ".sig"         => false
  "a.pdf", ".PDF"         => false
  "a.pdf", "pdf"          => false
  "a.pdf", ".pdfx"        => false
  "a.pdf", ".pdf.pdf"     => false

  // What's in front needs a letter after the last dot of its file name.
  "a.7z", " b"            => true
  "отчёт.док", " b"       => true
  "readme", " b"          => false
  "a.d/readme", " b"      => false
  "a.", " b"              => false
  "a.zip.1", " b"         => false
  "a.1", ".1"             => false
}

test "a front is found in every reading, up to the size of the longest address" {
  expect fronts("é%5F.js b.pdfOk") == ["é%5F.js", "é%5F.js b.pdf", "é_.js", "é_.js b.pdf"]
  longest = "{"a".repeat(251)}.pdf"
  expect fronts("{longest} b") == [longest] and fronts("a{longest} b").is_empty()
}

// These addresses begin with each other, or become each other by a repair.
table Title | text: Str {
  short     | "node.js"
  capital   | "Node.js"
  guide     | "node.js setup guide.pdf"
  notes     | "node.js setup notes.txt"
  doubled   | "node.js.js"
  plain     | "q&a.pdf"
  escaped   | "q&amp;a.pdf"
  moved     | "old/node.js ok"
  bare      | "readme"
}

Title is samples.Addressed {
  fn address(self) -> Text { @text }
}

table Tail | text: Str {
  words    | " for details"
  word     | " ok"
  setup    | " setup"
  comma    | ", and call us"
  bracket  | ")."
  glued    | "Thanks"
  sentence | ".Thanks again"
  next     | ". Thanks"
  again    | ".js"
  small    | "thanks"
}

type FileNumber = Int where 0 <= it < 5
type TitleSave = Save<FileNumber, Title>

// This goes by README.md's table of run-on text, and shares nothing with `is_run_on`.
fn fits(address: Str, reading: Str) -> Bool {
  rest = reading.strip_prefix(address) else return false
  if not address.contains(".") { return false }
  looks = rest.bytes.map(byte => match byte {
    'A'..='Z' => u8('A')
    'a'..='z' => u8('a')
    else => byte
  })

  [" ", ",", ";", ")", "Aa", ".Aa", ". "].any(start => looks.starts_with(start))
    or [".js", ".pdf", ".txt"].any(ending => address.ends_with(ending) and rest == ending)
}

// The link begins with a longer address, or its text has a dot and a letter after its start.
fn may_be_longer(readable: [Text], readings: [Text], address: Str) -> Bool {
  texts = readings.filter(it => fits(address, it)).map(it => it[address.size + 1..])
  readable.any(it => it.size > address.size and readings.any(reading => reading.starts_with(it)))
    or texts.all(text => [".js", ".pdf", ".txt", ".Thanks"].any(it => text.contains(it)))
}

test "a link that would get 404 gets what a look at every address says" (
  saves: [TitleSave],
  clearance: Audience,
  title: Title,
) {
  state = state_after(saves)
  readable = state.addresses.all().keys().filter(it => state.readable_at(clearance, it) is not none)
  for whole in Tail.all.map(tail => "{title.text}{tail.text}") {
    for link in [whole[..], whole.percent_encode(), "{whole}!", whole.replace("n", "N")] {
      Findings { link: name, matches } = search.find(state, clearance, link)
      if state.addresses.has(link) or verdict.clear_match(name, matches) is not none { continue }

      (answer, choices) = (lookup.resolve(state, clearance, link), verdict.choices(name, matches))
      readings = damage.variants(damage.readings(link))
      fitting = readable.filter(address => readings.any(reading => fits(address, reading)))
      longest = fitting.max_by(it => it.size) else ""
      (id, file) = state.readable_at(clearance, longest) else {
        expect answer == :not_found(choices)
        continue
      }

      has_withdrawn = readable.any(it => state.readable_at(clearance, it)?.1.withdrawal is not none)
      if choices.any(it => it.attachment_id != id) or may_be_longer(readable, readings, longest) {
        expect answer == :not_found(choices)
      } else if file.withdrawal is some(why) {
        expect answer == :withdrawn(file.address, why)
      } else if not (has_withdrawn and answer == :not_found(choices)) {
        // Which withdrawn files stop it is left to the next test, and to `run_on_answer`.
        expect answer is :guessed(chosen) and chosen.target.text == file.address
      }
    }
  }
}

test "a withdrawn file's address with run-on text leads to no other file" (saves: [TitleSave]) {
  state = state_after(saves)
  for address in state.addresses.all().keys() {
    if state.readable_at(:staff, address)?.1.withdrawal is none { continue }
    for typed in [address[..], address.replace("setup ", "Setup_"), address.replace("&", "&amp;")] {
      for text in [" for details", "Thanks", ", and call us", ")."] {
        for link in ["{typed}{text}", "{typed}{text}".percent_encode()] {
          expect lookup.resolve(state, :staff, link) is not :guessed(_)
        }
      }
    }
  }
}

fn with_short_and_long(long: Str) -> State {
  var state = State()
  put_file(edit state, "short", "node.js", is_withdrawn: each(false, true))
  put_file(edit state, "long", long, is_withdrawn: each(false, true))
  state
}

test "a link that begins with a whole address never gets a shorter one, whatever follows" (
  drawn: Text,
) {
  long = "node.js{each(" ", ",", ".The ")}{each("guide", "café guide.pdf")}"
  state = with_short_and_long(long)
  for text in Tail.all.map(it => it.text) + [drawn[..]] {
    for link in ["{long}{text}", "{long}{text}".percent_encode()] {
      expect destination(state, lookup.resolve(state, :public, link)) != some("short")
    }
  }
}

test "a link with the rest of a file name never gets the address in front, however it's mistyped" (
  typo: Damage,
) {
  extension = each("pdf", "7z", "док")
  state = with_short_and_long("node.js setup guide.{extension}")
  for tail in Tail.all {
    link = "node.js {typo.applied_to("setup guide").cut('&').0}.{extension}{tail.text}"
    expect destination(state, lookup.resolve(state, :public, link)) != some("short")
  }
}
