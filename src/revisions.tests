fn letters_in(address: Str) -> Text {
  name = Name(address)
  letters(name).map(at => name.key[at..=at]).join("")
}

test letters_in {
  "RevBGuide revC rev-D.pdf" => "bcd"
  "USB Guide PDFGuide.PDF"   => ""
  "A/USB-C/BGuide.R"         => "acbr"
  "RevBPDF rev-b"            => ""
  "RevI2 v2B"                => "ib"
  "説明書A版 Ｂ"             => "ab"
  "Aéro E\u{301}cole ÉB É"   => ""
  "Größe 1_2 A+B c++ ﬁ-C"    => "abc"
}

test "a revision letter is found in the key, whatever is around it" (before: Text, after: Text) {
  name = Name("{before}-Q-{after}-Z")
  expect letters(name).has(Name(before).key.size) and letters(name).last() == name.key.size - 1
  expect letters(name).all(at => name.key[at].is_letter())
}

test "a misread letter is told from look-alikes around it, whatever their widths" {
  pairs = [("xm", "xrn"), ("xrn", "xm"), ("1", "l"), ("l", "1"), ("2_0", "2-o"), ("é", "e")]
  for (before, typed_before) in pairs {
    for (after, typed_after) in pairs {
      for (letter, typed) in [("I", "l"), ("L", "1"), ("O", "0"), ("M", "rn")] {
        name = Name("{before}-{letter}-{after}")
        for read in [letter, typed] {
          link = Name("{typed_before}-{read}-{typed_after}")
          expect link.shape == name.shape and has_misread_letter(link, name) == (read != letter)
        }
      }
    }
  }
}
