// Frees the locks of a server that has frozen. Postgres ends a transaction that's idle for too
// long, but waits forever for one that stopped partway through a statement or its rows.
import error
import tasks
import server/db
import ./access
import ./database
import ./locks
import ./request_limits { longest_check, longest_request }

pub fn run() {
  // This has a connection to itself, since requests that wait for the locks may hold all the
  // others.
  var own = database.open() catch _ { panic("main has opened it with the same settings") }
  own.batch_reads = false
  with db.Pool = db.new_pool(), db.Db = own {
    while tasks.sleep(1s) is :woke {
      // If the database is away, look again in a second. A restart could take a minute.
      end_stalled() catch error.Error { status: 503, .. } {}
    }
  }
}

// Rolls back each transaction that holds one of our locks, and has waited for its server for longer
// than a check may take. A frozen server's other writes are then given the turn, so this also ends
// any that has outlasted its request.
//
// Ages go by our own `query_start`, since a test's `now()` is on another clock than these columns.
fn end_stalled() {
  access.allow_listed_functions()
  ended = db.all<Bool>("""
    select pg_terminate_backend(holder.pid) is true
    from pg_stat_activity own join pg_stat_activity holder using (datid, usesysid)
    where own.pid = pg_backend_pid() and holder.wait_event_type = 'Client'
      and (own.query_start - holder.state_change > {longest_check}
        or own.query_start - holder.xact_start > {longest_request})
      and holder.pid in (
        select pid from pg_locks where locktype = 'advisory'
          and objid in ({locks.advisory_keys}))
    """)

  if ended.has(true) {
    Log.line("ended a transaction whose server had stopped answering")
  }
}
