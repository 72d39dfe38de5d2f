// A run's sheet of misses, and how it agrees with the timeline and the summary.
import tasks
import server/scenarios { becomes_true }
import ../main { with_server }
import ../samples { dhall, migrating }
import ./calls { add_run, save_set, sign_up }
import ./html_text { table_rows }

with main

pub const sheet_header: Str = "tick,task,job,released_at,work_left\r\n"

test "each miss is one row of the sheet, up to the run's last tick" {
  with_server(() => {
    ann = sign_up("ann")
    _ = save_set(ann, "Dhall", dhall)
    _ = add_run(ann, 1)
    _ = add_run(ann, 1, processors: 3)

    sheet = ann.get("/runs/1/misses.csv")
    expect sheet.header("content-type").starts_with("text/csv")
    expect sheet.header("content-disposition").contains("run-1-misses.csv")
    expect sheet.body == "{sheet_header}11,3,1,0,1\r\n110,3,10,99,1\r\n"
    expect ann.get("/runs/2/misses.csv").body == sheet_header
  })
}

test "a sheet can be cut down to some of its ticks, and its name then says which" {
  with_server(() => {
    ann = sign_up("ann")
    _ = save_set(ann, "Behind", [(1, 2, 1)])
    _ = add_run(ann, 1, processors: 1, ticks: 10)

    middle = ann.get("/runs/1/misses.csv?from=3&until=6")
    expect middle.body == "{sheet_header}4,1,4,3,2\r\n5,1,5,4,2\r\n6,1,6,5,2\r\n"
    expect middle.header("content-disposition").contains(`"run-1-misses-3-6.csv"`)

    last = ann.get("/runs/1/misses.csv?from=9")
    expect last.body == "{sheet_header}10,1,10,9,2\r\n"
    expect last.header("content-disposition").contains(`"run-1-misses-9-10.csv"`)

    whole = ann.get("/runs/1/misses.csv")
    for window in ["from=0&until=10", "from=&until="] {
      same = ann.get("/runs/1/misses.csv?{window}")
      expect same.body == whole.body
      expect same.header("content-disposition") == whole.header("content-disposition")
    }

    for window in ["from=5&until=5", "until=11", "from=x", "from=10", "from=-1", "until=0"] {
      refusal = ann.get("/runs/1/misses.csv?{window}")
      expect refusal.status() == 400 and refusal.body == ann.get("/runs/1/timeline?{window}").body
    }
  })
}

test "a run's timeline, sheet and summary have the same misses and migrations" {
  with_server(() => {
    ann = sign_up("ann")
    _ = save_set(ann, "Moving", migrating)
    _ = add_run(ann, 1, cost: 2, hyperperiods: 1_200)
    expect becomes_true(1m, () => ann.get("/runs/1/summary").status() == 200)
    replies = tasks.map_index(3, i => ann.get("/runs/1/{["timeline", "misses.csv", "summary"][i]}"))
    (page, sheet, totals) = (replies[0], replies[1], replies[2])

    in_sheet = sheet.body.lines()[1..].map(line => {
      [tick, task, job, _, left] = line.split(',').list() else panic("a row has five cells")
      "T{task}.{job} missed at tick {tick}, {left} left"
    })

    on_page = page.body.split_text("<div>").map(part => copy part.cut('<').0)
    expect on_page.filter(event => event.contains(" missed ")) == in_sheet
    expect in_sheet.size == totals.int_at("misses") and in_sheet.size == 1_200
    expect on_page.count(event => event.contains(" from P")) == totals.int_at("migrations")
  })
}

test "jobs that miss at the same tick are each shown and counted, with their own work left" {
  with_server(() => {
    ann = sign_up("ann")
    _ = save_set(ann, "Swamped", List.filled(3, (4, 4, 4)))
    _ = add_run(ann, 1, processors: 1, ticks: 9)

    page = ann.get("/runs/1/timeline")
    expect table_rows(page) == [
      "0|4|T1.1||T2.1 missed at tick 4, 4 leftT3.1 missed at tick 4, 4 left|",
      "4|8|T2.1 late||T1.2 missed at tick 8, 4 leftT2.2 missed at tick 8, 4 left"
        + "T3.2 missed at tick 8, 4 left|",
      "8|9|T3.1 late|||",
    ]

    expect page.body.ends_with("End of the timeline at tick 9, with 5 deadline misses.</p>")
    expect ann.get("/runs/1/misses.csv").body.lines()[1..]
      == ["4,2,1,0,4", "4,3,1,0,4", "8,1,2,4,4", "8,2,2,4,4", "8,3,2,4,4"]
    expect ann.get("/runs/1/summary").int_at("misses") == 5
  })
}
