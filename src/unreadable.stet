// The router refuses a path that has half an escape, %2F or a backslash, or that begins /Files/,
// and broken links often do. So such a download is redirected to the same text in a form that the
// router can read. Which file it meant is left to the download route.
import server/http
import ./address { NewAddress }

pub data Escaping {}

pub Escaping is http.Order<Text> {
  fn answer(self, edit arrived: http.Arrived<Text>, steps: http.OrderSteps<Text>) -> http.Response {
    route = {
      arrived.require_path()
      arrived.require_route()
    } catch refusal {
      may_be_damaged = arrived.request().method is "GET" | "HEAD" and refusal.status is 400 | 404
      if may_be_damaged and escaped(arrived.request().target()) is some(link) {
        return http.redirect(link, 302)
      }

      fail refusal
    }

    arrived.run(steps, route)
  }
}

const prefixes: List<Text> = ["/files/", "/files%2f"]

// Returns none unless it's a download link that an escape can make readable.
fn escaped(target: Str) -> Href? {
  path = target.cut('?').0
  prefix = try prefixes.first_where(it => path.lower_ascii().starts_with(it))
  sent = without_empty_parts(path[prefix.size..])
  if sent == "" or sent.split('/').any(part => part is "." | "..") { return none }

  // Encoding it once more, for src/damage.stet to undo, is the last resort, since that may spell
  // another file's address.
  link = decoded_address(sent) else sent.replace(";", "%3B")
  Href.append_path("/files", link)
}

fn decoded_address(path: Str) -> Text? {
  try NewAddress.of(without_empty_parts(try path.percent_decode()))
}

fn without_empty_parts(path: Str) -> Text { path.split('/').filter(part => part != "").join("/") }
