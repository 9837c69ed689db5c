// Each address is a file of its own, and one that begins with ! is withdrawn.
fn matches_for(link: Name, addresses: Str) -> List<Match> {
  addresses.words().filter_map(entry => {
    target = Name(entry.trim_prefix("!"))
    found = try likeness.compare(link, target)
    Match {
      attachment_id: entry,
      address: target.text,
      likeness: found,
      is_convincing: likeness.is_convincing(found, link, target),
      loses_revision_letter: likeness.loses_revision_letter(found, link, target),
      is_withdrawn: entry.starts_with("!"),
      target,
    }
  })
}

fn decide(link_text: Str, addresses: Str) -> Text {
  link = Name(link_text)
  matches = matches_for(link, addresses)
  if clear_match(link, matches) is some(chosen) { return chosen.attachment_id }
  "ask [{choices(link, matches).map(it => it.attachment_id).join(" ")}]"
}

test decide {
  "Setup.pdf", ""                                   => "ask []"
  "Setup.pdf", "setup.pdf"                          => "setup.pdf"
  "Setup.pdf", "setups.pdf setup.pdf old/setup.pdf" => "setup.pdf"
  "Setup.pdf", "setup.pdf SETUP.pdf"                => "ask [SETUP.pdf setup.pdf]"
  "setup.p", "setup.pdf setup.png"                  => "ask [setup.pdf setup.png]"
  "instal.pdf", "install.pdf"                       => "install.pdf"
  "instal.pdf", "old/instal.pdf install.pdf"        => "ask [install.pdf old/instal.pdf]"
  "old/setup.pdf", "setup.pdf"                      => "ask [setup.pdf]"
  "priner/a.pdf", "printer/a.pdf fax/a.pdf"         => "printer/a.pdf"
  "priner/a.pdf", "printer/a.pdf !fax/a.pdf"        => "ask [printer/a.pdf !fax/a.pdf]"

  // Versions
  "Setup-2.pdf", "setup-2.pdf setup-3.pdf"          => "setup-2.pdf"
  "setup-2.pdf", "setup-3.pdf setup-2.1.pdf setup-2b.pdf setup.pdf" => "ask []"
  "setup-2.1", "setup-2.10.pdf setup-2.1.3.pdf"     => "ask []"
  "setup-2.1", "setup-2.1.pdf"                      => "setup-2.1.pdf"
  "setup-2.1", "setup-2.1.pdf setup-2.10.pdf"       => "ask [setup-2.1.pdf]"
  "Setup-2", "setup-2 setup-2.1"                    => "ask [setup-2]"
  "setup-gui", "setup-guide-2.pdf"                  => "ask [setup-guide-2.pdf]"
  "report-2O24.pdf", "report-2024.pdf"              => "ask [report-2024.pdf]"

  // Withdrawn files
  "Setup.pdf", "!setup.pdf setups.pdf !setupx.pdf"  => "!setup.pdf"
  "Setup.pdf", "setup.pdf !setups.pdf"              => "ask [setup.pdf !setups.pdf]"
  "Setup.pdf", "setup.pdf !old/setup.pdf"           => "setup.pdf"
  "setup-2", "setup-2.pdf !setup-2.1.pdf"           => "ask [setup-2.pdf]"
}

test "a file isn't its own rival, and is offered once" {
  link = Name("setup.p")
  matches = matches_for(link, "setup.pdf setup.png").map(it => Match { ..it, attachment_id: "one" })
  expect clear_match(link, matches) is not none
  expect choices(link, matches).size == 1
}

test "ten choices are offered at most" {
  link = Name("setup")
  matches = matches_for(link, List.filled_by(11, i => "setup-{i}.pdf").join(" "))
  expect choices(link, matches).size == 10
}
