import ./readings { Readings }

fn undamaged(link: Str) -> Text { Readings(link).fully_repaired }

test undamaged {
  "guides/setup.pdf"               => "guides/setup.pdf"
  ""                               => ""

  // Encoded again
  "quick%20start.pdf"              => "quick start.pdf"
  "quick%252520start.pdf"          => "quick start.pdf"
  "guides%2Fsetup.pdf"             => "guides/setup.pdf"
  "caf%C3%A9.pdf"                  => "café.pdf"
  "caf%E9.pdf"                     => "café.pdf"
  "cafÃ© â€“ menu.pdf"             => "café – menu.pdf"
  "q&amp;a.pdf"                    => "q&a.pdf"
  "bob&#146;s&nbsp;a.pdf"          => "bob’s a.pdf"
  "100%%20cotton.pdf"              => "100% cotton.pdf"

  // Cut off inside an escape or a character
  "quick%2"                        => "quick"
  "quick%"                         => "quick"
  "caf%C3"                         => "caf"
  "caf%C3%A"                       => "caf"

  // Run into its surroundings
  "setup.pdf)."                    => "setup.pdf"
  "setup.pdf…"                     => "setup.pdf"
  "setup.pdf\u{a0}"                => "setup.pdf"
  "setup.pdf/"                     => "setup.pdf"
  "setup.pdf?utm_source=mail&id=7" => "setup.pdf"
  "setup.pdf#page=3"               => "setup.pdf"
  `setup.pdf">Download</a>`        => "setup.pdf"
  "guides\\setup.pdf"              => "guides/setup.pdf"

  // A tail is only kept for a number and then what may be an extension.
  "kit.7z&v=2.1&from=mail"         => "kit.7z"
  "kit&v=2. Thanks"                => "kit"
  "kit#rev=2.0-beta&from=mail"     => "kit#rev=2.0-beta"
  "kit#rev=2.0b.zip?ref=site2.com" => "kit#rev=2.0b.zip"

  // These only look like damage.
  "issue #3.pdf"                   => "issue #3.pdf"
  "what now? v2.pdf"               => "what now? v2.pdf"
  "r&d.pdf"                        => "r&d.pdf"
  "cut&copy-v2.pdf"                => "cut&copy-v2.pdf"
  "a&#39b&#;&#x;&#-1;&#1f;&copy;c" => "a&#39b&#;&#x;&#-1;&#1f;&copy;c"
  "a&#0;&#xd800;&#x110000;b"       => "a&#0;&#xd800;&#x110000;b"
  "a&#99999999999999999999;b"      => "a&#99999999999999999999;b"
  "a&#4294967335;b"                => "a&#4294967335;b"
  "café.pdf"                       => "café.pdf"
  "取扱説明書.pdf"                 => "取扱説明書.pdf"
}

test "each step is kept, from the least repaired to the most" {
  expect repair_steps("a%2520b.pdf.") == ["a%2520b.pdf.", "a%20b.pdf.", "a b.pdf.", "a b.pdf"]
}

test "a shortcut keeps the escapes, but not the rest of the damage" {
  expect Readings("a.pdf").texts == ["a.pdf"]
  expect Readings("x\\a%20b&amp;c.pdf&from=mail").texts.has("x/a%20b&c.pdf")
  expect Readings("x\\a%20b&amp;c.pdf&from=mail").texts.has("x/a%20b&amp;c.pdf")
}

test "any text is found again after being encoded once or twice" (text: Text) {
  once = text.percent_encode()
  expect repair_steps(once).has(text) and repair_steps(once.percent_encode()).has(text)
}

type Spelling = named | decimal | padded | hex | capital_hex
type Layers = List<Spelling> where it.size <= 4

// Escapes & and some other characters, as each kind of software may.
fn escaped(text: Str, spelling: Spelling) -> Text {
  names = [('&', "amp"), ('\'', "apos"), ('"', "quot"), ('<', "lt"), ('>', "gt")]
  text.chars
    .map(c => {
      name = names.first_where(it => it.0 == c)?.1
      if name is none and Int(c) < 0xa0 { return "{c}" }
      match spelling {
        :named => if name is some(it) { "&{it};" } else { "{c}" }
        :decimal => "&#{Int(c)};"
        :padded => "&#{Int(c).zero_pad(30)};"
        :hex => "&#x{Int(c).hex(1)};"
        :capital_hex => "&#X{Int(c).hex(6).upper_ascii()};"
      }
    })
    .join("")
}

test "any text is found again under four layers of HTML's escapes, and so is each layer" (
  drawn: Text,
  spellings: Layers,
) {
  var layers: List<Text> = ["<é's &lt; {drawn.replace("%", "")}😀.pdf"]
  for spelling in spellings { layers.push(escaped(layers[layers.size - 1], spelling)) }
  link = layers[layers.size - 1]
  for sent in [link[..], link.percent_encode()] {
    found = Readings(sent).texts
    for layer in layers { expect found.has(layer) }
  }
}
