// The list of a member's studies, and each one's page.
import sql
import server/scenarios { TestClient }
import ../main { with_database, with_server, with_stuck_queues }
import ../samples { dhall, late_miss, textbook, thirds }
import ./calls { add_study, finished_study, save_set, sign_up }
import ./html_text { table_rows, text_between }

with main

test "the home page leads to a member's studies, newest first" {
  with_server(() => {
    ann = sign_up("ann")
    _ = save_set(ann, "Dhall", dhall)
    _ = save_set(ann, "<b>Late</b>", late_miss)
    first = add_study(ann, 2, 2, 5, cost: 7).int_at("id")
    second = add_study(ann, 1, 3, 3).int_at("id")
    expect ann.get("/").contains(`href="/studies/page"`)

    listed = ann.get("/studies/page").body.replace("\n", "")
    expect text_between(listed, "<thead>", "</table>")
      == "Study|Task set|Processors|Migration cost|Results|"
        + "{second}|Dhall|3|0|Verdicts|{first}|&lt;b&gt;Late&lt;/b&gt;|2 to 5|7|Verdicts|"

    newest = ann.get("/studies/page?limit=1")
    expect newest.contains("/studies/{second}/page") and not newest.contains("/studies/{first}/")
    older = ann.get((newest.body.cut_text("<a href='").1 else "").cut('\'').0)
    expect older.contains("/studies/{first}/page") and not older.contains("/studies/{second}/")
  })
}

test "a study's page has its rows, highlights its misses and explains each verdict" {
  with_server(() => {
    ann = sign_up("ann")
    _ = save_set(ann, "<b>Late</b>", late_miss)
    _ = finished_study(ann, add_study(ann, 1).int_at("id"))

    page = ann.get("/studies/1/page")
    expect page.header("content-type").starts_with("text/html")
    expect page.body.contains("<h1>Study 1 of &lt;b&gt;Late&lt;/b&gt;</h1>")
    expect text_between(page.body.replace("\n", ""), "<thead>", "</thead>")
      == "Processors|Verdict|Ticks|Repeats from|Within the bound|Why it stopped|"
    expect table_rows(page) == [
      "1|misses|8||no|A deadline was missed|",
      "2|misses|32||no|A deadline was missed|",
      "3|schedulable|4|0|no|The schedule repeated|",
    ]

    expect page.contains("Fewest processors: <strong>3</strong>")
    expect page.contains("<tr class='miss'><td>1<") and page.contains("<tr class='miss'><td>2<")
    expect page.body.count("<tr class='miss'>") == 2 and not page.contains("being computed")
    for (verdict, meaning) in [
      ("misses", "A job misses its deadline"),
      ("schedulable", "No deadline is ever missed"),
      ("schedulable", "repeats forever"),
      ("schedulable", "within the bound"),
      ("overloaded", "one must be missed later"),
      ("undecided", "hasn't repeated"),
    ] {
      expect text_between(page.body, "<dt><strong>{verdict}<", "</dd>").contains(meaning)
    }
  })
}

test "a study and its page agree on the rows that the bound settled" {
  with_server(() => {
    ann = sign_up("ann")
    _ = save_set(ann, "Textbook", textbook)
    found = finished_study(ann, add_study(ann, 1, 1, 4, max_ticks: 10_000).int_at("id"))
    expect found.int_at("fewest_processors") == 3
    expect found.json_at("rows.2")
      == `{"processors":3,"verdict":"schedulable","ticks":10000,"repeats_from":null,`
        + `"within_bound":true}`

    page = ann.get("/studies/1/page")
    expect page.contains("Fewest processors: <strong>3</strong>")
    expect table_rows(page) == [
      "1|misses|103||no|A deadline was missed|",
      "2|undecided|10000||no|The limit came|",
      "3|schedulable|10000||yes|The limit came, and the bound settled it|",
      "4|schedulable|10000||yes|The limit came, and the bound settled it|",
    ]
  })
}

test "a row that repeated says so on its page, though it's within the bound" {
  with_server(() => {
    ann = sign_up("ann")
    _ = save_set(ann, "Thirds", thirds)
    _ = finished_study(ann, add_study(ann, 1, 1, 2, max_ticks: 3).int_at("id"))
    expect table_rows(ann.get("/studies/1/page"))
      == ["1|misses|3||no|A deadline was missed|", "2|schedulable|3|0|yes|The schedule repeated|"]
  })
}

// A set then comes with the study that the lab saved for five thirds, before the bound could settle
// a row.
const create_older_study: Sql = """
  create function add_older() returns trigger language plpgsql as $$ begin
    insert into study
      (member_id, task_set_id, migration_cost, min_processors, max_processors, max_ticks, findings)
    values (new.member_id, new.id, 0, 2, 2, 2,
      '[\{"processors":2,"verdict":"undecided","ticks":2,"repeats_from":null,"within_bound":true}]');
    return null;
  end $$;
  create trigger older after insert on task_set for each row execute function add_older()
  """

test "an older study keeps its rows, and its page and its fewest processors agree with them" {
  with_database([create_older_study], () => {
    ann = sign_up("ann")
    _ = save_set(ann, "Thirds", thirds)
    newer = finished_study(ann, add_study(ann, 1, 2, 2, max_ticks: 2).int_at("id"))
    expect newer.int_at("fewest_processors") == 2

    older = ann.get("/studies/1")
    expect older.text_at("rows.0.verdict") == "undecided"
    expect older.json_at("fewest_processors") == "null"
    page = ann.get("/studies/1/page")
    expect table_rows(page) == ["2|undecided|2||yes|The limit came|"]
    expect page.contains("Fewest processors: <strong>none</strong>")
  })
}

// Returns the paragraph about the fewest processors, from a new study's page.
fn fewest_on_page(member: TestClient, set_id: Int, from: Int, to: Int) -> Text {
  id = add_study(member, set_id, from, to, max_ticks: 10_000).int_at("id")
  _ = finished_study(member, id)
  page = member.get("/studies/{id}/page").body
  (page.cut_text("<p>Fewest processors: ").1 else "").cut_text("</p>").0
}

test "a study's page says when fewer processors may be enough, and why" {
  with_server(() => {
    ann = sign_up("ann")
    _ = save_set(ann, "Light", [(10, 1, 10)])
    expect fewest_on_page(ann, 1, 5, 8)
      == "<strong>5</strong>. Fewer may be enough, since counts below 5 weren't tried."
    expect ann.get("/studies/1").int_at("fewest_processors") == 5

    _ = save_set(ann, "Textbook", textbook)
    expect fewest_on_page(ann, 2, 1, 4)
      == "<strong>3</strong>. Fewer may be enough, since a lower count is undecided."
    expect fewest_on_page(ann, 2, 2, 4)
      == "<strong>3</strong>. Fewer may be enough, since counts below 2 weren't tried and "
        + "a lower count is undecided."

    _ = save_set(ann, "Late", late_miss)
    expect fewest_on_page(ann, 3, 1, 3) == "<strong>3</strong>."
    expect fewest_on_page(ann, 3, 2, 2)
      == "<strong>none</strong> of these counts was shown to be schedulable."
  })
}

test "a study of one tick on one processor repeats, and its page speaks in the singular" {
  with_server(() => {
    ann = sign_up("ann")
    _ = save_set(ann, "One", [(1, 1, 1)])
    found = finished_study(ann, add_study(ann, 1, 1, 1, cost: 1, max_ticks: 1).int_at("id"))
    expect found.json_at("rows")
      == `[{"processors":1,"verdict":"schedulable","ticks":1,"repeats_from":0,"within_bound":true}]`

    page = ann.get("/studies/1/page")
    expect page.contains("On 1 processor,") and page.contains("a migration cost of 1 tick.")
    expect page.contains("The limit is 1 tick,")
    expect page.contains("<p>Fewest processors: <strong>1</strong>.</p>")
  })
}

test "a study's page says so if no count is schedulable" {
  with_server(() => {
    ann = sign_up("ann")
    _ = save_set(ann, "Thirds", thirds)
    _ = finished_study(ann, add_study(ann, 1, 1, 2, cost: 7, max_ticks: 2).int_at("id"))

    page = ann.get("/studies/1/page")
    expect page.contains("On 1 to 2 processors,\nwith a migration cost of 7 ticks.")
    expect page.contains("Fewest processors: <strong>none</strong>")
    expect page.contains("The limit is 2 ticks,")
    expect table_rows(page)
      == ["1|overloaded|2||no|The limit came|", "2|undecided|2||yes|The limit came|"]
    expect not page.contains("<tr class='miss'>")
  })
}

test "a study's page has a note in place of its rows until they're computed" {
  with_stuck_queues(() => {
    ann = sign_up("ann")
    _ = add_study(ann, save_set(ann, "Late", late_miss).int_at("id"))
    page = ann.get("/studies/1/page")
    expect page.status() == 200 and page.contains("Study 1 of Late")
    expect page.contains("being computed") and not page.contains("Fewest")
  })
}
