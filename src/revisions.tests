import ./answers { public_answer, summary }
import ./lookup
import ./samples { put_file }
import ./state { State }

fn letters_in(address: Str) -> Text {
  name = Name(address)
  letters(name).map(at => name.key[at..=at]).join("")
}

test letters_in {
  "RevBGuide revC rev-D.pdf" => "bcd"
  "USB Guide PDFGuide.PDF"   => ""
  "A/USB-C/BGuide.R"         => "acbr"
  "RevBPDF rev-b"            => ""
  "RevI2 v2B"                => "ib"
  "説明書A版 Ｂ"             => "ab"
  "Aéro E\u{301}cole ÉB É"   => ""
  "Größe 1_2 A+B c++ ﬁ-C"    => "abc"
}

test "a revision letter is found in the key, whatever is around it" (before: Text, after: Text) {
  name = Name("{before}-Q-{after}-Z")
  expect letters(name).has(Name(before).key.size) and letters(name).last() == name.key.size - 1
  expect letters(name).all(at => name.key[at].is_letter())
}

test "a misread letter is told from look-alikes around it, whatever their widths" {
  pairs = [("xm", "xrn"), ("xrn", "xm"), ("1", "l"), ("l", "1"), ("2_0", "2-o"), ("é", "e")]
  for (before, typed_before) in pairs {
    for (after, typed_after) in pairs {
      for (letter, typed) in [("I", "l"), ("L", "1"), ("O", "0"), ("M", "rn")] {
        name = Name("{before}-{letter}-{after}")
        for read in [letter, typed] {
          link = Name("{typed_before}-{read}-{typed_after}")
          expect link.shape == name.shape and has_misread_letter(link, name) == (read != letter)
        }
      }
    }
  }
}

// What comes before and after a revision letter. Each has a long word, "manual", to damage instead.
fn around_revision() -> (Str, Str) {
  each(
    ("manual-PumpRev", "Guide.pdf"),
    ("manual-rev", ".pdf"),
    ("manual rev-", " (draft).pdf"),
    ("", "Series/manual.pdf"),
    ("Größe-2.1/manual-TypeSheet-Filter", "Notes.pdf"),
  )
}

const capitals: List<Char> = "ABCDEFGHIJKLMNOPQRSTUVWXYZ".char_list()

// This goes by how the names were built, and not by how the code finds their letters.
test "a link with another revision letter, or none, is never redirected" {
  (before, after) = around_revision()
  mark = each("", "!")
  for stored in capitals {
    var state = State()
    put_file(edit state, "only", "{before}{stored}{after}", is_withdrawn: mark == "!")

    odd: List<Text> = ["", "Ж", "{stored}{stored}", "Q{stored}"]
      + if stored == 'M' { ["rn"] } else { [] }
    for asked in capitals.filter(it => it != stored).map(it => "{it}") + odd {
      whole = "{before}{asked}{after}"
      for link in [whole[..], whole.lower_ascii(), "{whole.percent_encode()}).", before] {
        if link == "" { continue }
        expect summary(lookup.resolve(state, :public, link))
          == "ask [{mark}{before}{stored}{after}]"
      }
    }
  }
}

test "a link with the right revision letter is redirected despite other damage" {
  (before, after) = around_revision()
  for stored in capitals {
    address = "{before}{stored}{after}"
    var state = State()
    put_file(edit state, "only", address)
    for link in [
      "{before}_{stored}_{after}".lower_ascii(),
      address.replace("manual", "rnanuaI"),
      address.replace("manual", "mnaual"),
      address.replace("manual", "manül"),
      address.replace("manual", "mannual"),
      address[..address.size - 2],
    ] {
      expect summary(lookup.resolve(state, :public, link)) == "guessed {address}"
    }
  }
}

test "a link that stops at a number is redirected unless a label follows that number" {
  start = "{each("", "v3.1/")}installation-tool{each("-4", "_4.0", " (2027-01", "-2b", "-٤")}"
  for (rest, is_label) in [
    ("-beta.zip", true),
    (") RC.tar.gz", true),
    ("_試験.zip", true),
    ("+dev", true),
    (".zip", false),
    (").tar.gz", false),
    ("_.old-copy.zip", false),
  ] {
    for mark in ["", "!"] {
      var state = State()
      put_file(edit state, "only", "{start}{rest}", is_withdrawn: mark == "!")
      clear = if mark == "" { "guessed" } else { "withdrawn" }
      expected = if is_label { "ask [{mark}{start}{rest}]" } else { "{clear} {start}{rest}" }
      for link in [start[..], "{start}-", "{start}.", start.upper_ascii(), start.percent_encode()] {
        expect summary(lookup.resolve(state, :public, link)) == expected
      }
    }
  }
}

// README.md gives these as the limits of the rules for revision letters, labels and numerals.
test "some revisions aren't recognized, and some other things are taken for one" {
  for (link, address) in [
    ("pumprevaguide.pdf", "pumprevbguide.pdf"),
    ("pumprevaguide.pdf", "PUMPREVBGUIDE.pdf"),
    ("PumpRevAGuide.pdf", "PumpRevGuide.pdf"),
    ("tool-4.0", "tool-4.0.beta.zip"),
    ("installer", "installer-beta.zip"),
    ("tool-4.0-b", "tool-4.0-beta.zip"),
    ("pump-manual-Mark", "pump-manual-Mark-II.pdf"),
    ("bowl-XL.pdf", "bowl-XI.pdf"),
    ("chapters-I-V.pdf", "chapters-IV.pdf"),
  ] {
    expect public_answer(address, link) == "guessed {address}"
  }

  expect public_answer("cable-USB-C.pdf", "cable-USB") == "ask [cable-USB-C.pdf]"
  expect public_answer("report-2027-en.pdf", "report-2027") == "ask [report-2027-en.pdf]"
}
