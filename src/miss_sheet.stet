// Sends every deadline miss of a run as a spreadsheet, a row at a time as it's simulated.
import csv
import server/http { SignedIn }
import server/sheets
import server/verbs { Verbs }
import ./pacing { PacedRun }
import ./progress { release_of }
import ./replay

pub fn add_routes(edit router: http.Router<Text>) {
  router.with(replay.options, group => group.stream("GET /runs/:id/misses.csv", send))
}

// If this fails partway, the response breaks off, so the client knows that the list isn't whole.
fn send(member: SignedIn<Text>, edit out: http.Stream, id: Int) {
  replay.with_run(member, id, run => {
    download = http.bytes(200, sheets.content_type, []).as_attachment("run-{id}-misses.csv")
    out.send_with(download, to => {
      // Every cell is a number, so none has to be kept from running as a formula.
      var sheet = csv.Writer.for_programs(',')
      sheet.write_row(["tick", "task", "job", "released_at", "work_left"])
      to.add_now(sheet.take_text())

      var paced = PacedRun(run.setup)
      while paced.next() is some(span) {
        for miss in span.misses {
          released_at = release_of(run.setup.tasks[miss.id.task - 1], miss.id.job)
          for number in [miss.tick, miss.id.task, miss.id.job, released_at, miss.work_left] {
            sheet.write_cell("{number}")
          }

          sheet.end_row()
          to.add(sheet.take_text())
        }
      }
    })
  })
}
