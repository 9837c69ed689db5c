// The router refuses a path that has half an escape, %2F or a backslash, or that begins /Files/,
// and broken links often do. So such a download is redirected to the same text in a form that the
// router can read. Which file it meant is left to the download route.
import server/http
import ./address { plain_link }
import ./replies

pub data Escaping {}

pub Escaping is http.Order<Text> {
  fn answer(self, edit arrived: http.Arrived<Text>, steps: http.OrderSteps<Text>) -> http.Response {
    route = {
      arrived.require_path()
      arrived.require_route()
    } catch refusal {
      request = arrived.request()
      return redirect(request.method, request.target(), refusal.status) else fail refusal
    }

    arrived.run(steps, route)
  }
}

// Returns none if the refusal stands. This sees nothing that's stored, so it gives nothing away.
fn redirect(method: Str, target: Str, refused_with: Int) -> http.Response? uses nothing {
  // It only ever leads a read back to the download route, and only for the time being.
  claim if result is some(response) { response.status == 302 and method is "GET" | "HEAD" }
  claim before http.redirect(to, _) {
    readable_link(target) is some(link) and identical(to, replies.link_to(link))
  }

  if method is not "GET" | "HEAD" or refused_with is not 400 | 404 { return none }
  http.redirect(replies.link_to(try readable_link(target)), 302)
}

const prefixes: List<Text> = ["/files/", "/files%2f"]

// Returns what the download route should be asked for, unless this isn't a download link that an
// escape can make readable.
fn readable_link(target: Str) -> Text? {
  path = target.cut('?').0
  prefix = try prefixes.first_where(it => path.lower_ascii().starts_with(it))
  sent = plain_link(path[prefix.size..])
  if sent == "" or sent.split('/').any(part => part is "." | "..") { return none }

  // Encoding it once more, for src/damage.stet to undo, is the last resort, since that may spell
  // another file's address. The router takes ; and \ for separators until they're encoded twice.
  decoded_link(sent) else sent.trim_suffix("/").replace(";", "%3B").replace("\\", "%5C")
}

// This needn't be an address. A pinned link may be longer, or end with a slash.
fn decoded_link(path: Str) -> Text? {
  link = plain_link(try path.percent_decode())
  is_readable = link != ""
    and not path.contains("\\")
    and link.bytes.all(byte => byte >= ' ' and byte != 0x7f)
    and not link.split_in(ascii_set("/;\\")).any(piece => piece is "." | "..")
  if is_readable { link } else { none }
}
