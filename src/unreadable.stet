// The router refuses a path that has half an escape, %2F or a backslash, and broken links often do.
// So such a download is redirected to the same text encoded once more, which the router can read
// and src/damage.stet undoes.
import server/http

pub data Escaping {}

pub Escaping is http.Order<Text> {
  fn answer(self, edit arrived: http.Arrived<Text>, steps: http.OrderSteps<Text>) -> http.Response {
    arrived.require_path() catch refusal {
      is_download = arrived.request().method is "GET" | "HEAD"
      if is_download
          and refusal.status == 400
          and escaped(arrived.request().target()) is some(link) {
        return http.redirect(link, 302)
      }

      fail refusal
    }

    route = arrived.require_route()
    arrived.run(steps, route)
  }
}

// Returns none unless it's a path under /files/ that an escape can make readable.
fn escaped(target: Str) -> Href? {
  path = try target.cut('?').0.strip_prefix("/files/")
  parts = path.split('/').filter(part => part != "")
  if parts.is_empty() or parts.any(part => part is "." | "..") { return none }
  Href.append_path("/files", parts.join("/"))
}
