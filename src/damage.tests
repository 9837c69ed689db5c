fn undamaged(link: Str) -> Text { readings(link).last() else panic("there's always one") }

test undamaged {
  "guides/setup.pdf"               => "guides/setup.pdf"
  ""                               => ""

  // Encoded again
  "quick%20start.pdf"              => "quick start.pdf"
  "quick%252520start.pdf"          => "quick start.pdf"
  "guides%2Fsetup.pdf"             => "guides/setup.pdf"
  "caf%C3%A9.pdf"                  => "café.pdf"
  "caf%E9.pdf"                     => "café.pdf"
  "cafÃ© â€“ menu.pdf"             => "café – menu.pdf"
  "q&amp;a.pdf"                    => "q&a.pdf"
  "100%%20cotton.pdf"              => "100% cotton.pdf"

  // Cut off inside an escape or a character
  "quick%2"                        => "quick"
  "quick%"                         => "quick"
  "caf%C3"                         => "caf"
  "caf%C3%A"                       => "caf"

  // Run into its surroundings
  "setup.pdf)."                    => "setup.pdf"
  "setup.pdf…"                     => "setup.pdf"
  "setup.pdf\u{a0}"                => "setup.pdf"
  "setup.pdf/"                     => "setup.pdf"
  "setup.pdf?utm_source=mail&id=7" => "setup.pdf"
  "setup.pdf#page=3"               => "setup.pdf"
  `setup.pdf">Download</a>`        => "setup.pdf"
  "guides\\setup.pdf"              => "guides/setup.pdf"

  // These only look like damage.
  "issue #3.pdf"                   => "issue #3.pdf"
  "what now? v2.pdf"               => "what now? v2.pdf"
  "r&d.pdf"                        => "r&d.pdf"
  "cut&copy-v2.pdf"                => "cut&copy-v2.pdf"
  "café.pdf"                       => "café.pdf"
  "取扱説明書.pdf"                 => "取扱説明書.pdf"
}

test "each step is kept, from the least repaired to the most" {
  expect readings("a%2520b.pdf.") == ["a%2520b.pdf.", "a%20b.pdf.", "a b.pdf.", "a b.pdf"]
}

test "a variant keeps the escapes, but not the rest of the damage" {
  expect variants(readings("a.pdf")) == ["a.pdf"]
  expect variants(readings("x\\a%20b&amp;c.pdf&from=mail")).has("x/a%20b&c.pdf")
  expect variants(readings("x\\a%20b&amp;c.pdf&from=mail")).has("x/a%20b&amp;c.pdf")
}

test "any text is found again after being encoded once or twice" (text: Text) {
  once = text.percent_encode()
  expect readings(once).has(text) and readings(once.percent_encode()).has(text)
}
