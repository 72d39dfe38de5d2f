// Sends a run's deadline misses as a spreadsheet, a row at a time as it's simulated.
import csv
import server/http { SignedIn }
import server/sheets
import server/verbs { Verbs }
import ./pacing { PacedRun }
import ./progress { release_of }
import ./proofs/schedule { misses_in }
import ./replay { Window }
import ./simulation { Miss, Setup, Span }

pub fn add_routes(edit router: http.Router<Text>) {
  router.with(replay.options, group => group.stream("GET /runs/:id/misses.csv", send))
}

// If this fails partway, the response breaks off, so the client knows that the list isn't whole.
fn send(member: SignedIn<Text>, edit out: http.Stream, id: Int, window: Window) {
  replay.with_run(member, id, run => {
    (first_tick, until) = window.within(run.setup.ticks)
    is_whole = first_tick == 0 and until == run.setup.ticks
    range: Text = if is_whole { "" } else { "-{first_tick}-{until}" }
    download = http.bytes(200, sheets.content_type, []).as_attachment("run-{id}-misses{range}.csv")
    out.send_with(download, to => {
      _ = send_misses(edit to, Setup { ..copy run.setup, ticks: until }, first_tick)
    })
  })
}

// Sends the misses after `first_tick`. It returns the spans that it simulated, for its claims.
fn send_misses(edit to: http.BodyWriter, setup: Setup, first_tick: Size) -> ProofOnly<List<Span>> {
  claim if succeeds {
    schedule.is_whole_run(setup, result) and has_sent_just(setup, first_tick, misses_in(result))
  }

  // Every cell is a number, so none has to be kept from running as a formula.
  var sheet = csv.Writer.for_programs(','), paced = PacedRun(setup)
  sheet.write_row(["tick", "task", "job", "released_at", "work_left"])
  to.add_now(sheet.take_text())

  while paced.next() is some(span) {
    invariant is_between_rows(sheet)
    invariant paced.simulation.setup == setup
      and has_sent_just(setup, first_tick, misses_in(paced.simulation.spans))

    spec earlier = misses_in(paced.simulation.spans[..paced.simulation.spans.size - 1])
    for at, miss in span.misses {
      invariant is_between_rows(sheet)
      invariant has_sent_just(setup, first_tick, earlier + span.misses[..at])

      if miss.tick > first_tick { send_miss(edit to, edit sheet, setup, miss) }
    }
  }

  paced.simulation.spans
}

// No two of a run's misses are the same, so this says that each after `first_tick` was sent once,
// and no other.
spec fn has_sent_just(run: Setup, first_tick: Int, misses: [Miss]) -> Bool {
  send_miss.calls.size == misses.count(each => each.tick > first_tick) and every each in misses {
    if each.tick > first_tick { send_miss(setup: run, miss: each) returned _ }
  }
}

fn send_miss(edit to: http.BodyWriter, edit sheet: csv.Writer, setup: Setup, miss: Miss) {
  proved require is_between_rows(sheet)

  claim if succeeds { is_between_rows(sheet) }
  claim http.BodyWriter.add.calls.size <= 1
  claim if succeeds {
    any http.BodyWriter.add(_, line) returned _ { is_line_for(setup, miss, line) }
  }

  released_at = release_of(setup.tasks[miss.id.task - 1], miss.id.job)
  sheet.write_row([
    "{miss.tick}",
    "{miss.id.task}",
    "{miss.id.job}",
    "{released_at}",
    "{miss.work_left}",
  ])
  to.add(sheet.take_text())
}

spec fn is_between_rows(sheet: csv.Writer) -> Bool {
  not sheet.is_for_people()
    and sheet.pending_text() == ""
    and sheet.separator_byte() == ','
    and sheet.row_ending() is :crlf
}

spec fn is_line_for(setup: Setup, miss: Miss, line: [u8]) -> Bool {
  task = setup.tasks.get(miss.id.task - 1) else return false
  line
    == signed_decimal(miss.tick)
      + ","
      + signed_decimal(miss.id.task)
      + ","
      + signed_decimal(miss.id.job)
      + ","
      + signed_decimal((miss.id.job - 1) * task.period)
      + ","
      + signed_decimal(miss.work_left)
      + "\r\n"
}
