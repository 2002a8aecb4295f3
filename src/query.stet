// The library ignores a query parameter that it doesn't know, so a mistyped one would get the
// answer to another question.
import error
import url
import server/http

// Every read calls this first, with the names of the parameters that it takes.
pub fn allow_only(request: http.Request, names: [Str]) {
  (_, sent) = request.target().cut('?')
  for param in url.parse_query(sent else "") {
    if not names.has(param.name) {
      fail error.with_field(error.bad_request("isn't a parameter of this route"), param.name)
    }
  }
}
