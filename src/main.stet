// A service that keeps a toy studio's parts lists, and the dated changes to them, in Postgres. Any
// number of copies can share the database. NOTES.md lists the rules that must always hold.

import cores
import keys
import settings
import system
import server/config
import server/db { Db, Tx }
import server/http
import ./access { Role }
import ./accounts
import ./database
import ./impact
import ./batches
import ./costs
import ./catalog
import ./changes { Summary }
import ./checks
import ./design { Change, Design }
import ./incompatibilities
import ./lists
import ./locks
import ./outlook
import ./parts
import ./refusals
import ./request_limits { largest_body, longest_check, longest_request }
import ./watchdog

// These rules cover every route, including any that's added later.
claim never uses access.changes_to_decide except [changes.set_status, changes.set_date]
claim never uses access.turn_count except [locks.take_turn]

// A write takes each lock before it reads what that lock protects (src/locks.stet). If Postgres
// finds a deadlock, `db.change` undoes the write and runs it again, but a claim still sees the
// reads of the try that was undone. So these three only apply the first time that their lock is
// taken.
claim before locks.take_turn(_) inside db.change {
  locks.take_turn returned _ or (catalog.load never called and changes.find never called)
}

claim before locks.hold_off_decisions(_) inside db.change {
  locks.hold_off_decisions called or catalog.load never called
}

claim before locks.take_batch(_, _, _) inside db.change {
  locks.take_batch returned _ or batches.find never called
}

// A write that loads the design only touches a batch while it holds off decisions.
claim before access.batches_for(_) inside db.change {
  catalog.load never called or locks.hold_off_decisions returned _
}

// A change is approved only once its own substitutions have passed their check, against the whole
// design as that transaction loaded it. It has to be ready for the change, to have the positions
// that it adds.
claim before changes.set_status(_, _, _, summary, status) inside db.change {
  if status is :approved {
    summary.status is :proposed and any checks.with_change(design, change, _) returned _ {
      were_loaded(summary, design, change, summary.id.value)
    }
  }
}

// The same goes for a cancellation.
claim before changes.set_status(_, _, _, summary, status) inside db.change {
  if status is :canceled {
    any checks.without_change(design, change, _) returned _ {
      were_loaded(summary, design, change, none)
    }
  }
}

// Neither is saved unless the change's first day is still to come, by the date under the lock.
claim before changes.set_status(_, _, _, summary, status) inside db.change {
  status is :rejected or any locks.held_today(_, _) returned today {
    today.day_number() < summary.starts_on.day_number()
  }
}

// Only a proposal is moved without a check, and an approved change just to the day that passed.
claim before changes.set_date(_, _, _, summary, to) inside db.change {
  summary.status is :proposed
    or (summary.status is :approved and any checks.with_move(design, change, day, _) returned _ {
      day == to.day_number() and were_loaded(summary, design, change, none)
    })
}

// Both its old day and its new one have to be still to come, by the date under the lock.
claim before changes.set_date(_, _, _, summary, to) inside db.change {
  summary.status is :proposed or any locks.held_today(_, _) returned today {
    today.day_number() < summary.starts_on.day_number() and today.day_number() < to.day_number()
  }
}

// Each decision is then read back, and compared with a design that passed. Otherwise a route could
// save two changes that had each been checked without the other.
claim never uses changes.set_status except [changes.save_checked, changes.reject]
claim never uses changes.set_date except [changes.save_checked, changes.move_proposal]

claim before catalog.confirm_saved(_, expected) inside db.change {
  (any checks.with_change(_, _, _) returned passed { identical(passed, expected) })
    or (any checks.with_move(_, _, _, _) returned passed { identical(passed, expected) })
    or any checks.without_change(_, _, _) returned passed { identical(passed, expected) }
}

spec fn were_loaded(summary: Summary, design: Design, change: Change, named: Int?) -> Bool {
  (any catalog.load(_, ready_for) returned known {
    ready_for == named and identical(known.design, design)
  })
    and any changes.Summary.load(of, _) returned loaded {
      of == summary and identical(loaded, change)
    }
}

fn add_routes(edit router: http.Router<Text>) {
  accounts.add_routes(edit router)
  parts.add_routes(edit router)
  lists.add_routes(edit router)
  incompatibilities.add_routes(edit router)
  outlook.add_routes(edit router)
  changes.add_routes(edit router)
  costs.add_routes(edit router)
  batches.add_routes(edit router)
  impact.add_routes(edit router)
  router.health("/healthz", () => true)
  router.background(watchdog.run)
}

// HOSTS lists the names that the server answers to, and DATABASE_URL names the database.
fn main() {
  system.private_file_modes()  // so that this machine's other users can't read what it saves
  host = settings.host("HOST") else "127.0.0.1"
  port = settings.port("PORT") else 8080
  admin_token = Keys.get("ADMIN_TOKEN") else fail config.invalid("ADMIN_TOKEN", "it isn't set")
  if not keys.has_min_size(admin_token, 16) {
    fail config.invalid("ADMIN_TOKEN", "it's under 16 bytes, so it could be guessed")
  }

  http_config = http.Config {
    max_body: largest_body,
    cpu: longest_check,
    time_limit: longest_request,
    staff_role: Int(Role.admin),
  }

  // Check the settings first, since a migration can't be undone.
  http_config.validate(host)

  var opened = database.open()
  opened.idle_transaction_timeout = longest_check
  opened.migrate<database.Migrations>()

  // Up to four cores serve requests. They share what's created above, and the database's
  // connections.
  cores.each(config.core_count(port), _ => {
    with Db = opened {
      http.serve(
        host,
        port,
        http_config,
        request => access.sign_in(request, admin_token),
        refusals.respond,
        add_routes,
      )
    }
  })
}
