// The limit on a member's background work, which summaries and studies share.
import error
import server/auth
import server/db { Tx }
import ./studies
import ./summaries

const max_per_member = 100

// Call this before adding a job to either queue.
pub fn check_room(member: auth.Owner, edit tx: Tx) {
  count = summaries.count_waiting(member, edit tx) + studies.count_waiting(member, edit tx)
  if count >= max_per_member {
    fail error.new(
      429,
      "Too many of your studies and summaries are waiting.",
      code: "too_many_waiting",
    )
  }
}
