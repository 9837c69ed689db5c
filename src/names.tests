import ./samples { digit_runs }

test "the forms of a name" {
  name = Name("Guides/Café Menu_v2.1.PDF")
  expect name.words == ["guides", "/", "cafe", "menu", "v2.1", "pdf"]
  expect name.key == "guides/cafemenuv2.1pdf"
  expect name.shape == "gu1des/cafemenuv2.1pdf"
  expect name.numbers == ["2.1"]
  expect name.folder_key() == "guides/" and name.file_key() == "cafemenuv2.1pdf"
  expect Name("a.pdf").folder_key() == "" and Name("a/").file_key() == ""
}

fn has_same_key(a: Str, b: Str) -> Bool { Name(a).key == Name(b).key }

test has_same_key {
  "Quick Start.PDF", "quick-start.pdf"        => true
  "quick+start.pdf", "quick_start.pdf"        => true
  "quick–start.pdf", "quickstart.pdf"         => true
  "instal-\nlation.pdf", "installation.pdf"   => true
  "pro\u{fb01}le\u{200b}.pdf", "profile.pdf"  => true
  "writer’s (draft).pdf", "writers-draft.pdf" => true
  "v1_2.pdf", "v1-2.pdf"                      => true
  "v1.2.pdf", "v12.pdf"                       => false
  "v1 (2).pdf", "v1.2.pdf"                    => false
  "c++.pdf", "c.pdf"                          => false
  "c#.pdf", "c.pdf"                           => false
  "a/b.pdf", "ab.pdf"                         => false
}

fn has_same_shape(a: Str, b: Str) -> Bool { Name(a).shape == Name(b).shape }

test has_same_shape {
  "lnstall.pdf", "Install.pdf" => true
  "rnanual.pdf", "manual.pdf"  => true
  "2O24.pdf", "2024.pdf"       => true
  "vl.O.pdf", "v1.0.pdf"       => true
  "v1-2.pdf", "v1.2.pdf"       => true
  "vl2.pdf", "v1.2.pdf"        => false
  "v1.10.pdf", "v11.0.pdf"     => false
  "v3.pdf", "v8.pdf"           => false
}

fn listed_numbers(text: Str) -> Text { numbers_of(text).join(" ") }

test listed_numbers {
  "setup.pdf"           => ""
  "v2/setup-2.10.3.pdf" => "2 2.10.3"
  "report 2024_03.pdf"  => "2024-03"
  "setup-2b.pdf"        => "2b"
  "setup-2.1rc3.pdf"    => "2.1 3"
  "2024report.pdf"      => "2024"
  "v1/2.pdf"            => "1 2"
  "v٢.pdf"              => "2"
  "v２².pdf"            => "22"
}

test "every text has its forms, and they agree on its digits" (text: Text) {
  name = Name(text)
  expect name.folder_key() + name.file_key() == name.key
  expect name.key.bytes.filter(b => b.is_digit())
    == name.numbers.join("").bytes.filter(b => b.is_digit())
}

fn short_texts(alphabet: Str, max_size: Int) -> List<Text> {
  var texts: List<Text> = [""], at = 0
  while texts[at].size < max_size {
    for c in alphabet.chars { texts.push("{texts[at]}{c}") }
    at += 1
  }

  texts
}

test "in all short names, no digits are lost, joined or split, as numbers or in the shape" {
  var runs_by_shape = Map<Text, List<Text>>()
  for text in short_texts("12._a/", 5) {
    (name, runs) = (Name(text), digit_runs(text))
    expect digit_runs(name.numbers.join(" ")) == runs
    expect runs_by_shape.get_or_insert(name.shape, runs) == runs
  }
}

test "a digit only looks like a letter if it's 0 or 1" {
  for digit in "0123456789".chars {
    alike =
      "0123456789abcdefghijklmnopqrstuvwxyz".chars.filter(c => has_same_shape("v{digit}", "v{c}"))
    expect alike == match digit {
      '0' => "0o".char_list()
      '1' => "1il".char_list()
      else => "{digit}".char_list()
    }
  }
}

test "the rest of a name is what a start of its key leaves" (before: Text, after: Text) {
  name = Name("{before}-1_2 x.{after}")
  expect name.rest_after(Name("{before}-1_2").key) == plain_chars(" x.{after}")
  expect name.rest_after(name.key) is not none and name.rest_after("{name.key}x") is none
}
