// A run's timeline, as a page.
import server/scenarios { TestClient }
import ../main { with_server }
import ../samples { dhall, migrating }
import ./calls { add_run, save_set, sign_up }
import ./html_text { table_rows, text_between }

with main

test "a timeline shows each processor's job, a migration and its cost, and a miss" {
  with_server(() => {
    ann = sign_up("ann")
    _ = save_set(ann, "<b>Moving</b>", migrating)
    _ = add_run(ann, 1, cost: 2, ticks: 12)

    page = ann.get("/runs/1/timeline")
    expect page.header("content-type").starts_with("text/html")
    expect table_rows(page) == [
      "0|2|T1.1|T2.1|||",
      "2|4|T3.1|T2.1|||",
      "4|5|T1.2|T2.1|||",
      "5|6|T1.2|T3.1 migrating|T3.1 from P1 to P2||",
      "6|7|idle|T3.1 migrating|||",
      "7|8|idle|T3.1||T3.1 missed at tick 8, 1 left|",
      "8|9|T1.3|T3.1 late|||",
      "9|10|T1.3|idle|||",
      "10|12|idle|idle|||",
    ]

    expect page.body.count("<tr class='miss'>") == 1 and page.contains("<tr class='miss'><td>7<")
    expect page.body.lines()
      .any(line => line.starts_with(".miss td") and line.contains("background"))
    expect page.body.ends_with("End of the timeline at tick 12, with 1 deadline miss.</p>")
    expect page.body.contains("&lt;b&gt;Moving") and not page.body.contains("<b>Moving")
  })
}

test "a timeline's head says which run it is, and what each column holds" {
  with_server(() => {
    ann = sign_up("ann")
    _ = save_set(ann, "Dhall", dhall)
    _ = save_set(ann, "Moving", migrating)
    _ = add_run(ann, 2, processors: 3, cost: 7, ticks: 12)

    page = ann.get("/runs/1/timeline?from=4&until=9").body.replace("\n", "")
    expect page.contains("<h1>Run 1 of Moving</h1>")
    expect page.contains("12 ticks on 3 processors,with a migration cost of 7 ticks.")
    expect page.contains(`href="/runs/1/misses.csv"`)
    expect page.contains(`min="0" value="4"`) and page.contains(`max="12" value="9"`)

    expect text_between(page, "</summary>", "</details>")
      == "Task|Period|Execution time|Deadline|T1|4|2|2|T2|20|5|6|T3|20|4|8|"
    expect text_between(page, "<thead>", "</thead>")
      == "From|Until|P1|P2|P3|Migrations|Deadline misses|"
    expect text_between(ann.get("/").body.replace("\n", ""), "<thead>", "<a ")
      == "Run|Task set|Processors|Migration cost|Ticks|Results|1|Moving|3|7|12|"
  })
}

// Returns the page for a run of this many tasks that are all alike.
fn timeline_of_many(member: TestClient, count: Size) -> Text {
  set_id = save_set(member, "Many", List.filled(count, (20, 1, 20))).int_at("id")
  member.get("/runs/{add_run(member, set_id, processors: 1).int_at("id")}/timeline").body
}

test "a timeline's table of tasks starts open if it has up to ten" {
  with_server(() => {
    ann = sign_up("ann")
    expect timeline_of_many(ann, 10).contains(`<details open=""><summary>10 tasks`)
    expect timeline_of_many(ann, 11).contains("<details ><summary>11 tasks")
  })
}

// Returns the background that the page's style gives a task in its table of tasks.
fn color_of(page: Str, task: Int) -> Text {
  class = page.cut_text("\">T{task}</td>").0.cut_last('"').1 else panic("the task has a class")
  rule = page.cut_text(".{class} \{ background: ").1 else panic("the class has a color")
  rule.cut(';').0
}

test "a timeline's first eight tasks have different colors, and the ninth has the first's" {
  with_server(() => {
    page = timeline_of_many(sign_up("ann"), 10)
    expect Set.of(List.filled_by(8, i => color_of(page, i + 1))).size == 8
    expect color_of(page, 9) == color_of(page, 1)
  })
}

test "a timeline can be cut down to some of its ticks" {
  with_server(() => {
    ann = sign_up("ann")
    _ = save_set(ann, "Moving", migrating)
    _ = add_run(ann, 1, cost: 2)
    expect table_rows(ann.get("/runs/1/timeline?from=3&until=5"))
      == ["3|4|T3.1|T2.1|||", "4|5|T1.2|T2.1|||"]
    expect ann.get("/runs/1/timeline?from=&until=").contains("End of the timeline at tick 20,")
    for window in ["from=20", "from=5&until=5", "until=21", "from=-1"] {
      expect ann.get("/runs/1/timeline?{window}").status() == 400
    }
  })
}
