// An issue's first delivered copy is the cutoff for dispatching it, and so for the firm orders that
// only a new dispatch could meet.
//
// That delivery marks the issue's row. Both checks here lock the row until their transaction
// commits, so the delivery can't come between a check and the write that it allowed.
import error
import sql
import server/db { Tx }
import ./access
import ./plans
import ./values { Day }

// The lock is exclusive, so that dispatches of one issue take turns, and the one that stands has
// the latest figures.
pub fn must_be_in_time_to_dispatch(edit tx: Tx, issue: Day) {
  was_delivered = lock_delivered_mark(edit tx, issue, "for no key update")
    else fail error.new(404, "there's no such issue", code: "no_such_issue")

  if was_delivered {
    fail error.conflict("copies of that issue have been delivered", code: "already_delivered")
  }
}

// The lock is shared, since orders needn't wait for each other. An order's issue needn't exist, and
// one that was never dispatched has no fixed shares, so its plan still follows the orders.
pub fn must_be_in_time_to_order(edit tx: Tx, date: Day) {
  was_delivered = lock_delivered_mark(edit tx, date, "for share") else false
  if was_delivered and plans.is_dispatched(edit tx, date) {
    fail error.conflict("that issue has been dispatched and delivered", code: "already_delivered")
  }
}

type RowLock {}

// Returns whether a copy has ever been delivered, or none if there's no such issue.
fn lock_delivered_mark(edit tx: Tx, issue: Day, lock: sql.Fragment<RowLock>) -> Bool? {
  tx.one<Bool>("select was_delivered from {access.issues()} where date = {issue} {lock}")
}
