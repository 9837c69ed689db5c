fn describe(link_text: Str, address: Str) -> Text {
  (link, name) = (Name(link_text), Name(address))
  likeness = compare(link, name) else return "unlike"
  if is_convincing(likeness, link, name) { likeness.name } else { "perhaps {likeness.name}" }
}

test describe {
  "a/setup.pdf", "a/setup.pdf"             => "repaired"
  "A/Set Up.PDF", "a/setup.pdf"            => "respelled"
  "a/lnstall.pdf", "a/install.pdf"         => "misread"

  "a/install.p", "a/install.pdf"           => "cut_off"
  "a/insta", "a/install.pdf"               => "cut_off"
  "a/inst", "a/install.pdf"                => "perhaps cut_off"
  "guides", "guides/a.pdf"                 => "perhaps cut_off"
  "setup.zip", "setup.zip.sig"             => "perhaps cut_off"
  "setup.7z", "setup.7z.sig"               => "perhaps cut_off"
  "quickstart.zip", "quick-start.zip.sig"  => "perhaps cut_off"
  "setup-2.1b", "setup-2.1b.zip"           => "perhaps cut_off"
  "setup-2.1-3b", "setup-2.1-3b.zip"       => "cut_off"
  "setup-2.1-beta", "setup-2.1-beta.zip"   => "cut_off"
  "setup.doc", "setup.docx"                => "cut_off"
  "setup-2.1", "setup-2.1.zip"             => "cut_off"

  "a/instal.pdf", "a/install.pdf"          => "one_typo"
  "a/insatll.pdf", "a/install.pdf"         => "one_typo"
  "guids/a.pdf", "guides/a.pdf"            => "one_typo"
  "setp.pdf", "setup.pdf"                  => "one_typo"
  "drver.pdf", "driver.pdf"                => "one_typo"
  "ideos/a.pdf", "Videos/a.pdf"            => "one_typo"
  "markiimanual.pdf", "markiiimanual.pdf"  => "perhaps one_typo"
  "part-xxvi.pdf", "part-xxxvi.pdf"        => "perhaps one_typo"
  "mnu.pdf", "menu.pdf"                    => "perhaps one_typo"
  "guide-en.pdf", "guide-es.pdf"           => "perhaps one_typo"
  "manualA.pdf", "manualB.pdf"             => "perhaps one_typo"
  "取扱説明書.pdf", "取扱証明書.pdf"       => "perhaps one_typo"
  "a/nistal.pdf", "a/install.pdf"          => "perhaps two_typos"
  "old/install.pdf", "guides/install.pdf"  => "perhaps moved"

  // Beside a revision letter
  "PumpReBGuide", "PumpRevBGuide"          => "one_typo"
  "PumpRevBuide", "PumpRevBGuide"          => "one_typo"
  "PumpRevvBGuide", "PumpRevBGuide"        => "one_typo"
  "PumpRevBGGuide", "PumpRevBGuide"        => "one_typo"
  "B-xmanual", "B-manual"                  => "one_typo"
  "PumpRevGBuide", "PumpRevBGuide"         => "perhaps one_typo"
  "PumpRevBAGuide", "PumpRevBGuide"        => "perhaps one_typo"
  "mote.pdf", "R-note.pdf"                 => "perhaps misread"
  "filtem.pdf", "filterN.pdf"              => "perhaps misread"
  "rev-0.pdf", "rev-O.pdf"                 => "perhaps misread"
  "vl.O-l.pdf", "v1.0-L.pdf"               => "misread"

  "ab.pdf", "cd.pdf"                       => "unlike"
  "guids/instal.pdf", "guides/install.pdf" => "unlike"
  "setup-v1.pdf", "setup-v2.pdf"           => "unlike"
  "v1/setup.pdf", "v2/setup.pdf"           => "unlike"
  "...", "setup.pdf"                       => "unlike"
}

test "a whole file name is never clearly the start of a longer one, however it's spelled" {
  for extension in ["zip", "7z", "3mf", "mp4", "tar.gz", "рар"] {
    for stem in ["quick-start", "QuickStart", "quick start", "qu.ick_start"] {
      for address in ["a/quick-start.{extension}.sig", "a/quickstart.{extension}-old"] {
        expect describe("a/{stem}.{extension}", address) == "perhaps cut_off"
      }
    }
  }
}

test "no name that ends with a dot, letters and digits is clearly the start of a longer one" {
  stem =
    each("firmware", "firmware-2", "firmware_v1.0", "firmware 2027-01", "firmware2b", "версия-٢")
  for extension in ["zip", "7z", "7Z", "3mf", "3g2", "001a", "mp4", "0b", "7я"] {
    whole = "{stem}.{extension}"
    for rest in [".sig", ".txt", "-old", " copy"] {
      for link in [whole[..], whole.upper_ascii(), "{whole}_"] {
        expect describe(link, "{whole}{rest}") == "perhaps cut_off"
      }
    }
  }
}

test "two typos are found even if they're the longest characters" {
  (short, long) = ("installation", "install\u{20000}ation\u{20000}")
  expect typos_between(short, long) == :two_typos and typos_between(long, short) == :two_typos
}

// The textbook table for the distance with swaps of neighbors.
fn distance(a: [Char], b: [Char]) -> Int {
  var cost = List.filled_by(a.size + 1, i => List.filled_by(b.size + 1, j => i + j))
  for i in 1..=a.size {
    for j in 1..=b.size {
      changed = cost[i - 1][j - 1] + if a[i - 1] == b[j - 1] { 0 } else { 1 }
      cost[i][j] = min(changed, min(cost[i - 1][j], cost[i][j - 1]) + 1)
      if i > 1 and j > 1 and a[i - 1] == b[j - 2] and a[i - 2] == b[j - 1] {
        cost[i][j] = min(cost[i][j], cost[i - 2][j - 2] + 1)
      }
    }
  }

  cost[a.size][b.size]
}

test "typos are counted as the textbook does, for all words of up to four letters" {
  var words: List<Text> = [""], at = 0
  while words[at].size < 4 {
    for letter in ["a", "b", "c"] { words.push(words[at] + letter) }
    at += 1
  }

  for first in words {
    for second in words {
      (a, b) = (first.char_list(), second.char_list())
      for typos in 0..=max_typos { expect is_within(a, b, typos) == (distance(a, b) <= typos) }
    }
  }
}
