// Joining, logging in and out, and the home page.
import server/scenarios { anonymous, as_user }
import ../main { with_server }
import ../samples { dhall }
import ./calls { add_run, login_for, save_set, sign_up }

with main

test "a name can only be taken once" {
  with_server(() => {
    expect anonymous().post("/join", login_for("ann"), :form).status() == 204
    expect anonymous().post("/join", login_for("ann"), :form).status() == 409
  })
}

test "a session needs the right password, and ends at a logout" {
  with_server(() => {
    _ = sign_up("ann")
    expect anonymous().post("/login", "name=ann&password=a+guess", :form).status() == 401

    ann = as_user("ann").with_login(anonymous().post("/login", login_for("ann"), :form))
    expect ann.get("/runs").status() == 200
    expect ann.post("/logout", "").status() == 204
    expect ann.get("/runs").status() == 401
  })
}

test "a browser is asked to log in, and is then shown its member's runs" {
  with_server(() => {
    ann = sign_up("ann")
    _ = save_set(ann, "Dhall", dhall)
    for _ in 0..2 { _ = add_run(ann, 1) }

    var browser = anonymous().with_header("accept", "text/html,*/*;q=0.8").with_cookies()
    refusal = browser.get("/runs/1/timeline")
    expect refusal.status() == 401 and refusal.contains("<a href='/'>Log in</a>")
    expect browser.get("/").contains(`action="/login"`)

    runs_page = browser.post("/login", login_for("ann"))
    expect runs_page.contains("Dhall") and runs_page.contains(`href="/runs/1/timeline"`)
    expect browser.get("/runs/1/timeline").status() == 200

    newest = browser.get("/?limit=1")
    expect newest.contains("/runs/2/") and not newest.contains("/runs/1/")
    older = (newest.body.cut_text("<a href='").1 else "").cut('\'').0
    expect browser.get(older).contains("/runs/1/") and not browser.get(older).contains("/runs/2/")

    expect browser.post("/logout", "").contains(`action="/login"`)
  })
}
