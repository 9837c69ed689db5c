// A file's address, which is the part of its link after /files/.

pub const max_address_bytes = 255

pub type Address = Text
  where is_address(it),
    "must be 1 to 255 bytes, as in guides/setup.pdf, with no empty, . or .. part, \\ or control character"

// Refuses what browsers and proxies rewrite, since no link could then be exactly right.
fn is_address(text: Str) -> Bool {
  text.size <= max_address_bytes
    and text.bytes.all(byte => byte >= ' ' and byte != 0x7f and byte != '\\')
    and text.split('/').all(part => part != "" and not is_dot_part(part))
}

// Some servers drop what follows a semicolon, so the router takes `..;a` for `..` too.
fn is_dot_part(part: Str) -> Bool { part.cut(';').0 is "." | ".." }

// What a file may be given. The router also refuses a path with `;.` or `;..` at the end of a part,
// or before another semicolon. `Address` still allows those, so that any which were saved can be
// read.
pub type NewAddress = Address
  where not it.split_in(ascii_set("/;")).any(piece => piece is "." | ".."),
    "can't have . or .. alone after a ;"

// Returns the part after the last slash.
pub fn file_name(path: Str) -> Str { path.cut_last('/').1 else path }

// Drops leading and doubled slashes, which the router refuses. A final one stays.
pub fn plain_link(link: Str) -> Text {
  claim never panics
  claim terminates

  if not link.starts_with("/") and not link.contains("//") { return link }
  var plain = ""
  for c in link.chars {
    // It never outgrows the link, so this returns for any link that a claim gives it.
    invariant plain.size + _rest.size <= link.size

    is_extra = c == '/' and (plain == "" or plain.ends_with("/"))
    if not is_extra { plain.push_char(c) }
  }

  plain
}

test plain_link {
  "a/b/"      => "a/b/"
  "//a///b"   => "a/b"
  "/a//b//"   => "a/b/"
  "a%2F%2F\\" => "a%2F%2F\\"
  "//"        => ""
}

test is_address {
  "setup.pdf"                 => true
  "guides/Café 100% (v2).pdf" => true
  "a".repeat(255)             => true
  "a".repeat(256)             => false
  ""                          => false
  "/setup.pdf"                => false
  "guides/"                   => false
  "guides//setup.pdf"         => false
  "guides/../setup.pdf"       => false
  "..;a/setup.pdf"            => false
  "./setup.pdf"               => false
  "guides\\setup.pdf"         => false
  "setup\n.pdf"               => false
}

expect ["a;b.pdf", "a;.pdf", "a;..."].all(it => NewAddress.of(it) is not none)
expect ["a;.", "a;../b", "a;.;b", "a//b"].all(it => NewAddress.of(it) is none)
