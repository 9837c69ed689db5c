test is_run_on {
  "a.pdf", " for details" => true
  "a.pdf", ",b"           => true
  "a.pdf", ";b"           => true
  "a.pdf", ")b"           => true
  "a.pdf", "Thanks"       => true
  "a.pdf", ".Thanks"      => true
  "a.pdf", ".pdf"         => true
  "a.tar.gz", ".gz"       => true

  "a.pdf", ""             => false
  "a.pdf", "thanks"       => false
  "a.pdf", "THANKS"       => false
  "a.pdf", "I am"         => false
  "a.pdf", "Été"          => false
  "a.pdf", "..Thanks"     => false
  "a.pdf", ". Thanks"     => false
  "a.pdf", "(b)"          => false
  "a.pdf", ".sig"         => false
  "a.pdf", ".PDF"         => false
  "a.pdf", "pdf"          => false
  "a.pdf", ".pdfx"        => false
  "a.pdf", ".pdf.pdf"     => false

  // What's in front needs a letter after the last dot of its file name.
  "a.7z", " b"            => true
  "отчёт.док", " b"       => true
  "readme", " b"          => false
  "a.d/readme", " b"      => false
  "a.", " b"              => false
  "a.zip.1", " b"         => false
  "a.1", ".1"             => false
}

test "a front is found in every reading, up to the size of the longest address" {
  expect fronts("é%5F.js b.pdfOk") == ["é%5F.js", "é%5F.js b.pdf", "é_.js", "é_.js b.pdf"]
  longest = "{"a".repeat(251)}.pdf"
  expect fronts("{longest} b") == [longest] and fronts("a{longest} b").is_empty()
}
