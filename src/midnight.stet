// Keeps a decision that's under way at midnight from altering the day that then begins.
//
// A decision takes a lock, reads the date, and holds the lock until it commits. A reader reads the
// date, and then waits for the lock. So if the reader saw the new day, the decision either saw it
// too and was refused, or was saved before the reader loaded anything.
import sql
import time { Date }
import server/db { Tx }
import ./access { Lead }
import ./calendar

pub const lock: Sql = "hashtext(current_schema() || ' midnight')"

// Returns today's date to a decision that's about to commit. Readers wait from here on, so do any
// slow work first.
pub fn held_today(lead: Lead, edit tx: Tx) -> Date {
  // An older build that's still serving waits for this row when it finishes a batch.
  tx.must_change("update {access.decision_count_for(lead)} set decisions = decisions + 1")
  _ = tx.one<Text>("select pg_advisory_xact_lock({lock})")
  calendar.today(edit tx)
}

// Returns today's date, once no decision can alter its parts any more. Call it before the snapshot
// begins, since one that had begun wouldn't see what was saved during the wait.
pub fn settled_today() -> Date {
  today = db.snapshot(tx => calendar.today(edit tx))
  _ = db.one<Text>("select pg_advisory_xact_lock_shared({lock})")
  today
}

// The same, inside a transaction that doesn't take a turn. No decision can be saved until that
// ends, so it never loads half of one.
pub fn settled_today_in(edit tx: Tx) -> Date {
  tx.execute("select pg_advisory_xact_lock_shared({lock})")
  calendar.today(edit tx)
}
