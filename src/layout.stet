// What every page has in common.
import error
import markup
import server/http { Request, Response }
import server/page

const style: Html = embed "style.html"

// The rest of the page follows this.
pub fn top(title: Str) -> Html {
  """
    <!doctype html><html lang="en"><meta charset="utf-8">
    <meta name="viewport" content="width=device-width, initial-scale=1">
    <title>{title}</title>{style}<h1>{title}</h1>
    """
}

// Whether the caller is a browser, and not a program that wants JSON.
pub fn wants_page(request: Request) -> Bool {
  request.accepts(["application/json", "text/html"]) == "text/html"
}

pub fn error_response(request: Request, problem: error.Error) -> Response {
  // If the accept header can't be read, the problem is still worth reporting.
  is_page = wants_page(request) catch _ { false }
  if not is_page {
    return http.json_errors(request, problem).header("vary", "accept")
  }

  link = if problem.status == 401 { "Log in" } else { "Home" }
  body: Html = "<p class='problem'>{problem.public_message()}</p><p><a href='/'>{link}</a></p>"
  page.html(problem.status, "{top("Error {problem.status}")}{body}").header("vary", "accept")
}
