fn redirected(target: Str) -> Text {
  response = redirect("GET", target, 400) else return "refused"
  response.get_header("location") else panic("a redirect has one")
}

test redirected {
  // The router can read these once they're decoded.
  "/FILES/a%20b.pdf?from=mail" => "/files/a%20b.pdf"
  "/files%2fa%2Fb.pdf"         => "/files/a/b.pdf"
  "/files//a%2F/b.pdf/"        => "/files/a/b.pdf/"
  "/files//a%5Cb"              => "/files/a%5Cb"
  "/Files/a%2520b.pdf"         => "/files/a%2520b.pdf"

  // It can't read these, so they're encoded once more.
  "/files/a%20b%2"             => "/files/a%2520b%252"
  "/files/a%2/"                => "/files/a%252"
  "/files/a%5C..//b"           => "/files/a%255C../b"
  "/files/caf%E9"              => "/files/caf%25E9"
  "/files/a%0Ab"               => "/files/a%250Ab"
  "/files/a\\b"                => "/files/a%255Cb"
  "/files/a;."                 => "/files/a%253B."
  "/files/a%3B."               => "/files/a%253B."
  "/files/%2e%2e%2Fhealthz"    => "/files/%252e%252e%252Fhealthz"

  "/files/a/../b"              => "refused"
  "/files//"                   => "refused"
  "/filesystem/a%"             => "refused"
  "//files/a%"                 => "refused"
}
