// Every lock that the program takes. Transactions are read committed, so only a lock keeps what one
// has read true until it commits. The locks are Postgres's, so they hold across all copies of the
// server, and each lasts until its transaction ends.
//
// A transaction takes those that it needs in this order, so that no two wait for each other:
//
// 1. The turn. Every write to parts, findings or changes takes it before it reads anything, so the
//    design that it checks is the one that it alters.
// 2. The decision lock. A decision holds it alone, but only while it's being saved, and not during
//    its check. Plans and finishes share it, so that they never load half of a decision. Reads of a
//    day's parts just wait for it.
// 3. A batch's row. A finish or a batch's cancellation takes it, so that a batch is closed once.
//
// The decision lock also keeps a decision that's under way at midnight from altering the day that
// then begins. A decision reads the date once it has the lock, and a reader has the lock, at least
// briefly, between reading the date and loading the design. So if the reader saw the new day, the
// decision either saw it too and was refused, or was saved before the reader loaded anything.
//
// src/main.stet claims that each lock comes before the reads that rely on it, and src/watchdog.stet
// frees the first two if their holder's server freezes.
import error
import sql
import time { Date }
import server/db { Tx }
import ./access { Lead }
import ./batches { Batch }
import ./calendar

// Advisory locks are granted in the order that they were asked for, which a row's lock isn't. Older
// builds use these keys too, so they have to stay as they are.
const turn_key: Sql = "hashtext(current_schema() || ' turn')"
const decision_key: Sql = "hashtext(current_schema() || ' midnight')"

// These are the locks that the watchdog looks for.
pub const advisory_keys: Sql = "{turn_key}::oid, {decision_key}::oid"

// ## 1. The turn

// src/access.stet only lets a statement write the design's tables in return for this.
pub check Turn {}

pub fn take_turn(edit tx: Tx) -> Turn {
  tx.execute("select pg_advisory_xact_lock({turn_key})")

  // This is only for an older build that's still serving, which takes its turn by this row.
  tx.must_change("update {access.turn_count()} set turns = turns + 1")
  Turn {}
}

// ## 2. The decision lock

// Takes the lock for a decision that's about to be saved, and returns today's date. Readers wait
// from here on, so do any slow work first.
pub fn held_today(lead: Lead, edit tx: Tx) -> Date {
  // This is only for an older build that's still serving, which waits for this row in a finish.
  tx.must_change("update {access.decision_count_for(lead)} set decisions = decisions + 1")
  _ = tx.one<Text>("select pg_advisory_xact_lock({decision_key})")
  calendar.today(edit tx)
}

// Waits for any decision that's being saved, and lets no other be saved until this transaction
// ends. It's for a write that loads the design without taking the turn.
pub fn hold_off_decisions(edit tx: Tx) {
  tx.execute("select pg_advisory_xact_lock_shared({decision_key})")
}

// Returns today's date to a read, once no decision can alter its parts any more. Call it before the
// snapshot begins, since one that had begun wouldn't see what was saved during the wait.
pub fn settled_today() -> Date {
  today = db.snapshot(tx => calendar.today(edit tx))
  _ = db.one<Text>("select pg_advisory_xact_lock_shared({decision_key})")
  today
}

// ## 3. A batch's row

// Keeps anyone else from finishing or canceling the batch. Fails with 404 if there's no such batch.
pub fn take_batch(lead: Lead, edit tx: Tx, id: Int) {
  _ = error.found(tx.find_for_update<Batch>(access.batches_for(lead), id))
}
