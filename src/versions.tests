// No link is led to another version than its own. That rule runs through several modules.
import ./answers { public_answer, summary }
import ./lookup { Answer }
import ./samples {
  SampleCorrection, SampleLink, SampleName, SampleSave, add_corrections, digit_runs,
  every_sample_name, state_after, state_of, state_with,
}

// Returns the addresses that the answer names, if it's a guess or has choices.
fn suggested(answer: Answer) -> List<Text> {
  match answer {
    :guessed(chosen) => [chosen.target.text]
    :not_found(choices) => choices.map(it => it.target.text)
    else => []
  }
}

// This goes by how the names were generated, and not by how the code reads their numbers.
test "no link with one version is led to a file with another" (
  saves: [SampleSave],
  typed: SampleName,
) {
  (state, names) = (state_after(saves), every_sample_name())
  text = typed.text()
  for link in [text[..], text.upper_ascii(), text.percent_encode(), "{text}).", "wrong/{text}"] {
    answer = lookup.resolve(state, :staff, link)
    for address in suggested(answer) {
      version = (names.first_where(it => it.text() == address) else panic("it was saved")).version
      may_have_lost_its_version = typed.version is :unnumbered and answer is :not_found(_)
      expect version == typed.version or may_have_lost_its_version
    }
  }
}

// This leaves out the links whose digits may belong to an escape.
test "a guess or a withdrawal notice has the digits that were in the link" (
  saves: [SampleSave],
  corrections: [SampleCorrection],
  damaged: [SampleLink],
) {
  var state = state_after(saves)
  add_corrections(edit state, corrections)
  for link in damaged.map(it => it.text(saves)).filter(it => not it.contains("%")) {
    match lookup.resolve(state, :staff, link) {
      :guessed(chosen) => expect digit_runs(chosen.target.text) == digit_runs(link)
      :withdrawn(address, _) => expect digit_runs(address) == digit_runs(link)
      else => {}
    }
  }
}

// The claims only start from the repaired link, so this is about what a repair may throw away.
test "no punctuation before a name's version makes it lose that version" {
  marks = `!"#$&'()*+,-.:;<=>?@[]^_\{|}~ `.char_list()
  state = state_of("manual manual.pdf")
  for first in marks {
    for second in marks {
      for label in ["", "rev"] {
        link = "manual{first}{label}{second}2.pdf"
        expect suggested(lookup.resolve(state, :public, link)).is_empty()
      }
    }
  }
}

// This goes by how the names were built, and not by how the code finds their extensions.
test "a version that looks like a parameter is kept, whatever comes before it and ends the name" {
  stem = each("kit", "fw-1.0b", "tool-4.0-beta", "kit-2.1", "kit.7z", "No. 5 pump", "v1.x/kit")
  extension = each("zip", "7z", "3mf", "tar.gz", "док")
  for mark in ["#rev=", "?v=", "&build=", "](v", "#fw=1.0b&rev="] {
    (asked, other) = ("{stem}{mark}2.{extension}", "{stem}{mark}3.{extension}")
    others: List<Text> = ["{stem}.{extension}", "{stem}{mark}.{extension}", other]
    (without, with_it) = (state_with(others), state_with(others + [copy asked]))
    for link in ["{asked}).", asked.percent_encode(), "{asked}&from=mail2"] {
      expect summary(lookup.resolve(without, :public, link)) == "ask []"
      expect summary(lookup.resolve(with_it, :public, link)) == "guessed {asked}"
    }
  }
}

// README.md gives these as the limits of the rule for glued-on parameters.
test "some versions are dropped with a parameter, and some parameters are kept" {
  for (link, address) in [
    ("kit.zip&v=3", "kit.zip"),
    ("kit.7z&v=3.1", "kit.7z"),
    ("tool-4.x#rev=2.zip", "tool-4.x.zip"),
  ] {
    expect suggested(lookup.resolve(state_of(address), :public, link)) == [address]
  }

  expect public_answer("kit.7z", "kit.7z?ref=site2.com") == "ask []"
}

test "a link that was cut off after its number is offered its file, among many longer numbers" {
  others = List.filled_by(25, i => "report-{100 + i}.pdf").join(" ")
  expect public_answer("report-1.pdf {others}", "report-1") == "ask [report-1.pdf]"
}

test "a crowd of other versions changes none of a cut-off link's choices" {
  rest = each(".pdf", "-final.pdf", "/manual.pdf", "+.pdf", "-説明.pdf", "-part-3.pdf")
  (mark, longer) = (each("", "!"), each("", ".", "-"))
  crowd = List.filled_by(25, i => "{mark}setup-2{longer}{i}{rest}").join(" ")
  for link in ["setup-2", "Setup_2.", "setup%2D2"] {
    expect public_answer("{crowd} {mark}setup-2{rest}", link) == "ask [{mark}setup-2{rest}]"
  }
}

fn roman(number: Int) -> Text {
  "X".repeat(number / 10)
    + ["", "I", "II", "III", "IV", "V", "VI", "VII", "VIII", "IX"][number % 10]
}

test "a link with a Roman numeral is redirected to a file with that numeral, and no other" {
  (before, after) = each(
    ("camera-mark-", ".pdf"),
    ("camera-Mark", ".pdf"),
    ("Mark", "Manual.pdf"),
    ("rev", "/manual.pdf"),
  )

  for stored in 1..=20 {
    state = state_of("{before}{roman(stored)}{after}")
    for asked in 1..=20 {
      whole = "{before}{roman(asked)}{after}"
      for link in ["{whole}).", whole.lower_ascii(), whole[..whole.size - 2]] {
        expect (lookup.resolve(state, :public, link) is :not_found(_)) == (asked != stored)
      }

      if asked != stored {
        expect lookup.resolve(state, :public, "{before}{roman(asked)}") is :not_found(_)
      }
    }
  }
}
