import ./answers { destination, public_answer, summary }
import ./lookup
import ./samples { Damage, Save, put_file, state_after, state_with }

test is_run_on {
  "a.pdf", " for details" => true
  "a.pdf", ",b"           => true
  "a.pdf", ";b"           => true
  "a.pdf", ")b"           => true
  "a.pdf", "Thanks"       => true
  "a.pdf", ".Thanks"      => true
  "a.pdf", ". Thanks"     => true
  "a.pdf", ".pdf"         => true
  "a.tar.gz", ".gz"       => true

  "a.pdf", ""             => false
  "a.pdf", "thanks"       => false
  "a.pdf", "THANKS"       => false
  "a.pdf", "I am"         => false
  "a.pdf", "Été"          => false
  "a.pdf", "..Thanks"     => false
  "a.pdf", ".. Thanks"    => false
  "a.pdf", "(b)"          => false
  "a.pdf", ".sig"         => false
  "a.pdf", ".PDF"         => false
  "a.pdf", "pdf"          => false
  "a.pdf", ".pdfx"        => false
  "a.pdf", ".pdf.pdf"     => false

  // What's in front needs a letter after the last dot of its file name.
  "a.7z", " b"            => true
  "отчёт.док", " b"       => true
  "readme", " b"          => false
  "a.d/readme", " b"      => false
  "a.", " b"              => false
  "a.zip.1", " b"         => false
  "a.1", ".1"             => false
}

test "a front is found in every reading, up to the size of the longest address" {
  expect fronts(Readings("é%5F.js b.pdfOk")) == ["é%5F.js", "é%5F.js b.pdf", "é_.js", "é_.js b.pdf"]
  longest = "{"a".repeat(251)}.pdf"
  expect fronts(Readings("{longest} b")) == [longest]
  expect fronts(Readings("a{longest} b")).is_empty()
}

// As `public_answer`, but a + stands for a space in the files and in the link.
fn run_on_answer(files: Str, link: Str) -> Text {
  state = state_with(files.words().map(file => file.replace("+", " ")))
  summary(lookup.resolve(state, :public, link.replace("+", " ")))
}

test run_on_answer {
  // What has an answer keeps it, and a hidden file's address leads to no other.
  "a.js a.js+b", "a.js+b"                               => "file a.js b"
  "a.js a.js+guide.pdf", "a.js+Guide.pdf"               => "guessed a.js guide.pdf"
  "a.js !a.js+guide.pdf", "a.js+guide.p"                => "withdrawn a.js guide.pdf"
  "a.js staff:a.js+guide", "a.js+guide"                 => "ask []"

  // Any other file among the choices stops it, but a hidden one doesn't.
  "setup.pdf setup.pdfa", "setup.pdf+b"                 => "ask [setup.pdf setup.pdfa]"
  "a.js old/a.js+guide", "a.js+guide"                   => "ask [old/a.js guide]"
  "!a.js old/a.js+guide", "a.js+guide"                  => "ask [old/a.js guide]"
  "a.js staff:a.js+b", "a.js+b+thanks"                  => "guessed a.js"

  // A shorter address isn't tried in place of the longest.
  "a.js>old/a.js+b+thanks a.js+b", "a.js+b+thanks"      => "ask [old/a.js b thanks]"

  // Any longer address that the link begins with stops it, and so does the look of a file name.
  "a.js a.js+guide", "a.js+guidethanks"                 => "ask []"
  "a.js a.js+guide>b", "a.js+guide+thanks"              => "guessed b"
  "a.js+guide>a.js", "a.js+guidethanks"                 => "ask []"
  "a.js staff:a.js+guide>public:b", "a.js+guidethanks"  => "ask []"
  "a.js staff:a.js+guide", "a.js+guidethanks"           => "guessed a.js"
  "a.js staff:a.js+b.pdf", "a.js+b.pdf+thanks"          => "ask []"
  "!a.js !a.js+guide.pdf", "a.js+Guide.pdf+thanks"      => "ask []"
  "a.js !staff:a.js+guide.pdf", "a.js+Guide.pdf+thanks" => "ask []"
  "a.js", "a.js+for+details&from=example.com"           => "guessed a.js"

  // An address may only look damaged, and a private name that's sent whole counts.
  "a%20b.pdf a+b.pdf", "a%20b.pdf+thanks"               => "guessed a%20b.pdf"
  "staff:plan.pdf>public:b", "plan.pdf+thanks"          => "guessed b"
  "staff:plan.pdf>public:b", "Plan.pdf+thanks"          => "ask []"

  // As with any guess, it's the writer's rename that leads on to another version.
  "kit-1.zip>kit-2.zip", "kit-1.zip+thanks"             => "guessed kit-1.zip"

  // A number in the text may be a version, unless it's an escape's or the extension's.
  "kit.zip", "kit.zip+version+2"                        => "ask []"
  "!kit.zip", "kit.zip,v٢"                              => "ask []"
  "node.js node.js+20.pdf", "node.js+18.pdf"            => "ask []"
  "kit.v1", "kit.v1,5"                                  => "ask []"
  "kit-2.zip", "kit-2.zip+for%20details&from=2027"      => "guessed kit-2.zip"
  "song.mp3", "song.mp3.mp3"                            => "guessed song.mp3"
  "kit.7z", "kit.7zThanks"                              => "guessed kit.7z"

  // So may a revision letter or a Roman numeral, even in another address of the same file.
  "pump.js>pump.js+RevB.pdf", "pump.js+RevA.pdf"        => "ask [pump.js RevB.pdf]"
  "pump.js>pump.js+RevB.pdf", "pump.js+RevA.pfd"        => "ask [pump.js RevB.pdf]"
  "pump.js>pump.js+RevB.pdf", "pump.js+Rev"             => "ask [pump.js RevB.pdf]"
  "eos.js>eos.js+MarkIII.pdf", "eos.js+MarkII.pdf"      => "ask [eos.js MarkIII.pdf]"
  "eos.js>eos.js+setup+guide.pdf", "eos.js+setup"       => "guessed eos.js setup guide.pdf"
  "pump-RevB.pdf", "pump-RevB.pdf+a"                    => "guessed pump-RevB.pdf"

  // A link that may have meant a withdrawn file leads to no other, even if that isn't offered.
  "a.js !a.js+setup+guide-2.pdf", "a.js+setup"          => "ask [!a.js setup guide-2.pdf]"
  "a%20b.pdf !a+b.pdf", "a%20b.pdf+thanks"              => "ask []"
  "a%20b.pdf !a+b.pdf", "a%20b.pdf)."                   => "ask [a%20b.pdf]"
  "a.js !a.js+guide.pdf", "a.js+Guide.pdf+for+details"  => "ask []"
  "a.js !a.js+guide.pdf", "a.js+gui,+and+call+us"       => "ask []"

  // These mean just the address that they begin with.
  "a.js !a.js+guide.pdf", "a.js+for+details"            => "guessed a.js"
  "!a.js a.js+guide.pdf", "a.js+guide.pdf+thanks"       => "guessed a.js guide.pdf"
  "!a.js !a.js+guide.pdf", "a.js+Guide+thanks"          => "withdrawn a.js"
  "!a%20b.pdf a+b.pdf", "a%20b.pdf+thanks"              => "withdrawn a%20b.pdf"
  "a.zip !A.zip !a.zip.sig", "a.zip,+and+call+us"       => "guessed a.zip"
  "a.js !staff:a.js+guide.pdf", "a.js+Guide+thanks"     => "guessed a.js"
}

// README.md gives these as the limits of the rule.
test "a mistyped name is only told from a sentence by its extension" {
  files = "node.js !node.js+guide.pdf"
  expect run_on_answer(files, "node.js+giude.pdf+for+details") == "ask []"
  expect run_on_answer(files, "node.js+giude+for+details") == "guessed node.js"
  expect run_on_answer(files, "node.js+for+details.Thanks") == "ask []"
}

test "run-on text may be longer than any link that's searched for" {
  expect public_answer("a.pdf", "a.pdf{" and so on".repeat(3_000)}") == "guessed a.pdf"
}

// These addresses begin with each other, or become each other by a repair.
table Title | text: Str {
  short     | "node.js"
  capital   | "Node.js"
  guide     | "node.js setup guide.pdf"
  notes     | "node.js setup notes.txt"
  doubled   | "node.js.js"
  plain     | "q&a.pdf"
  escaped   | "q&amp;a.pdf"
  moved     | "old/node.js ok"
  bare      | "readme"
}

Title is samples.Addressed {
  fn address(self) -> Text { @text }
}

table Tail | text: Str {
  words    | " for details"
  word     | " ok"
  setup    | " setup"
  comma    | ", and call us"
  bracket  | ")."
  glued    | "Thanks"
  sentence | ".Thanks again"
  next     | ". Thanks"
  again    | ".js"
  small    | "thanks"
}

type FileNumber = Int where 0 <= it < 5
type TitleSave = Save<FileNumber, Title>

// This goes by README.md's table of run-on text, and shares nothing with `is_run_on`.
fn fits(address: Str, reading: Str) -> Bool {
  rest = reading.strip_prefix(address) else return false
  if not address.contains(".") { return false }
  looks = rest.bytes.map(byte => match byte {
    'A'..='Z' => u8('A')
    'a'..='z' => u8('a')
    else => byte
  })

  [" ", ",", ";", ")", "Aa", ".Aa", ". "].any(start => looks.starts_with(start))
    or [".js", ".pdf", ".txt"].any(ending => address.ends_with(ending) and rest == ending)
}

// The link begins with a longer address, or its text has a dot and a letter after its start.
fn may_be_longer(readable: [Text], readings: [Text], address: Str) -> Bool {
  texts = readings.filter(it => fits(address, it)).map(it => it[address.size + 1..])
  readable.any(it => it.size > address.size and readings.any(reading => reading.starts_with(it)))
    or texts.all(text => [".js", ".pdf", ".txt", ".Thanks"].any(it => text.contains(it)))
}

test "a link that would get 404 gets what a look at every address says" (
  saves: [TitleSave],
  clearance: Audience,
  title: Title,
) {
  state = state_after(saves)
  readable = state.addresses.all().keys().filter(it => state.readable_at(clearance, it) is not none)
  for whole in Tail.all.map(tail => "{title.text}{tail.text}") {
    for link in [whole[..], whole.percent_encode(), "{whole}!", whole.replace("n", "N")] {
      readings = Readings(link)
      Findings { link: name, matches } = lookup.investigate(state, clearance, readings)
      if state.addresses.has(link) or verdict.clear_match(name, matches) is not none { continue }

      (answer, choices) = (lookup.resolve(state, clearance, link), verdict.choices(name, matches))
      fitting = readable.filter(address => readings.texts.any(reading => fits(address, reading)))
      longest = fitting.max_by(it => it.size) else ""
      (id, file) = state.readable_at(clearance, longest) else {
        expect answer == :not_found(choices)
        continue
      }

      has_withdrawn = readable.any(it => state.readable_at(clearance, it)?.1.withdrawal is not none)
      if choices.any(it => it.attachment_id != id)
          or may_be_longer(readable, readings.texts, longest) {
        expect answer == :not_found(choices)
      } else if file.withdrawal is some(why) {
        expect answer == :withdrawn(file.address, why)
      } else if not (has_withdrawn and answer == :not_found(choices)) {
        // Which withdrawn files stop it is left to the next test, and to `run_on_answer`.
        expect answer is :guessed(chosen) and chosen.target.text == file.address
      }
    }
  }
}

test "a withdrawn file's address with run-on text leads to no other file" (saves: [TitleSave]) {
  state = state_after(saves)
  for address in state.addresses.all().keys() {
    if state.readable_at(:staff, address)?.1.withdrawal is none { continue }
    for typed in [address[..], address.replace("setup ", "Setup_"), address.replace("&", "&amp;")] {
      for text in [" for details", "Thanks", ", and call us", ")."] {
        for link in ["{typed}{text}", "{typed}{text}".percent_encode()] {
          expect lookup.resolve(state, :staff, link) is not :guessed(_)
        }
      }
    }
  }
}

fn with_short_and_long(long: Str) -> State {
  var state = State()
  put_file(edit state, "short", "node.js", is_withdrawn: each(false, true))
  put_file(edit state, "long", long, is_withdrawn: each(false, true))
  state
}

test "a link that begins with a whole address never gets a shorter one, whatever follows" (
  drawn: Text,
) {
  long = "node.js{each(" ", ",", ".The ")}{each("guide", "café guide.pdf")}"
  state = with_short_and_long(long)
  for text in Tail.all.map(it => it.text) + [drawn[..]] {
    for link in ["{long}{text}", "{long}{text}".percent_encode()] {
      expect destination(state, lookup.resolve(state, :public, link)) != some("short")
    }
  }
}

test "a link with the rest of a file name never gets the address in front, however it's mistyped" (
  typo: Damage,
) {
  extension = each("pdf", "7z", "док")
  state = with_short_and_long("node.js setup guide.{extension}")
  for tail in Tail.all {
    link = "node.js {typo.applied_to("setup guide").cut('&').0}.{extension}{tail.text}"
    expect destination(state, lookup.resolve(state, :public, link)) != some("short")
  }
}
