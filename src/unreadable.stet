// The router refuses a path that has half an escape, %2F or a backslash, or that begins /Files/,
// and broken links often do. So such a download is redirected to the same text encoded once more,
// which the router can read and src/damage.stet undoes.
import server/http

pub data Escaping {}

pub Escaping is http.Order<Text> {
  fn answer(self, edit arrived: http.Arrived<Text>, steps: http.OrderSteps<Text>) -> http.Response {
    route = {
      arrived.require_path()
      arrived.require_route()
    } catch refusal {
      may_be_damaged = arrived.request().method is "GET" | "HEAD" and refusal.status is 400 | 404
      if may_be_damaged and escaped(arrived.request().target()) is some(link) {
        return http.redirect(link, 302)
      }

      fail refusal
    }

    arrived.run(steps, route)
  }
}

const prefixes: List<Text> = ["/files/", "/files%2f"]

// Returns none unless it's a download link that an escape can make readable.
fn escaped(target: Str) -> Href? {
  path = target.cut('?').0
  prefix = try prefixes.first_where(it => path.lower_ascii().starts_with(it))
  parts = path[prefix.size..].split('/').filter(part => part != "")
  if parts.is_empty() or parts.any(part => part is "." | "..") { return none }
  Href.append_path("/files", parts.join("/"))
}
