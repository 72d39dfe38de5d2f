// Joining, logging in and logging out, by JSON or by the home page's forms.
import server/http { Anyone, NoLimit, Request, Response, SignedIn }
import server/members
import server/verbs { Verbs }
import ./database
import ./layout

pub fn add_routes(edit router: http.Router<Text>) {
  router.write("POST /logout", log_out)

  // Hashing a password needs a longer time limit.
  router.with(members.slow, group => {
    group.write("POST /join", join)
    group.write("POST /login", log_in)
  })
}

// server/members limits the rate of these two itself.
fn join(_: Anyone<NoLimit>, request: Request) -> Response {
  login = members.login_in(request, "name")
  members.sign_up_and_log_in(request, login, database.accounts, (_, _) => done(request))
}

fn log_in(_: Anyone<NoLimit>, request: Request) -> Response {
  login = members.login_in(request, "name")
  members.log_in(request, login, database.accounts, (_, _) => done(request))
}

fn log_out(member: SignedIn<Text>, request: Request) -> Response {
  members.log_out(request, member, database.accounts, done(request))
}

fn done(request: Request) -> Response {
  if layout.wants_page(request) { http.redirect("/") } else { http.empty(204) }
}
