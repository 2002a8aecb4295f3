# Windup toy design changes

This is an HTTP service for a toy studio whose windup toys share motors. It keeps the toys' parts lists, and the dated changes to them, in Postgres. Designers propose changes and record which parts can't work together, buyers enter costs, and a production lead approves changes and plans batches.

The service gives any toy's parts and costs for any day. It refuses a change that would put incompatible parts in one toy on any date, and it shows which planned batches a change touches.

## Trying it
You need Stet, Postgres 14 or later, and curl 7.82 or later. In this folder, these commands start the service at http://127.0.0.1:8080, with a development database of its own:

    export ADMIN_TOKEN=a-token-only-for-trying-it
    stet run

Once it's listening, run the commands below in another shell. They expect the database to be empty, as it is the first time. They enter a crab with two motors, and then try a new spring that's too strong for the old gear.

```sh
ADMIN_TOKEN=a-token-only-for-trying-it
api() { token=$1 path=$2; shift 2; curl -s "127.0.0.1:8080$path" -H "Authorization: Bearer $token" "$@"; echo; }
hire() {
  id=$(api $ADMIN_TOKEN /accounts --json "{\"name\":\"$1\",\"role\":\"$2\"}" | tr -dc 0-9)
  api $ADMIN_TOKEN /accounts/$id/token -X POST | cut -d'"' -f4
}
designer=$(hire Mei designer) buyer=$(hire Jun buyer) lead=$(hire Wen lead)

for code in SPRING-1 SPRING-2 GEAR-1 GEAR-2; do
  api $designer /parts --json "{\"code\":\"$code\",\"name\":\"$code\",\"kind\":\"bought\"}"
  api $buyer /parts/$code/costs/2027-01-01 -X PUT --json '{"unit_cost":0.035}'
done
api $designer /parts --json '{"code":"MOTOR","name":"Motor","kind":"assembly","recipe":[
  {"position":"spring","part":"SPRING-1","quantity":1},{"position":"gear","part":"GEAR-1","quantity":3}]}'
api $designer /parts --json '{"code":"CRAB","name":"Crab","kind":"toy","recipe":[
  {"position":"motor","part":"MOTOR","quantity":2}]}'
api $designer /incompatibilities --json '{"first":"SPRING-2","second":"GEAR-1","reason":"Strips the teeth"}'
api $lead /batches --json '{"toy":"CRAB","units":500,"planned_for":"2040-06-01"}'

spring='{"assembly":"MOTOR","position":"spring","part":"SPRING-2","quantity":1}'
gear='{"assembly":"MOTOR","position":"gear","part":"GEAR-2","quantity":3}'
api $designer /changes --json '{"title":"Spring alone","starts_on":"2040-05-01","substitutions":['$spring']}'
api $lead /changes/1/impact            # touches batch 1, and the crab is unbuildable on 2040-05-01
api $lead /changes/1/approve -X POST   # refused: CRAB would hold both GEAR-1 and SPRING-2
api $designer /changes --json '{"title":"Both","starts_on":"2040-05-01","substitutions":['$spring,$gear']}'
api $lead /changes/2/approve -X POST   # approved
api $lead /batches/1/list              # 3000 of GEAR-2 and 1000 of SPRING-2, for 140 yuan
```

A change can also add and remove positions. Here the motor loses its gears and gains a washer:

```sh
api $designer /parts --json '{"code":"WASHER","name":"Washer","kind":"bought"}'
api $designer /changes --json '{"title":"Direct drive","starts_on":"2040-05-15","substitutions":[
  {"action":"remove","assembly":"MOTOR","position":"gear"},
  {"action":"add","assembly":"MOTOR","position":"washer","part":"WASHER","quantity":2}]}'
api $lead /changes/3/approve -X POST   # approved
api $lead /batches/1/list              # 1000 of SPRING-2 and 2000 of WASHER, and no gears
api $designer /changes --json '{"title":"Sooner","starts_on":"2040-04-01","substitutions":[
  {"action":"remove","assembly":"MOTOR","position":"gear"}]}'
api $lead /changes/4/approve -X POST   # refused: change 2 needs the gear on 2040-05-01
```

If the new springs slip by a week, move their change:

```sh
api $lead /changes/2/move --json '{"starts_on":"2040-05-08"}'   # still change 2, and still approved
api $lead /changes/2/move --json '{"starts_on":"2040-05-22"}'   # refused: the gear is gone by then
```

## How it works
A toy or an assembly has a *recipe* of named *positions*, and each position holds so many of one part. A *substitution* alters one position, as its `action` says. A `replace`, which is the default, puts in another part or quantity, an `add` makes a new position, and a `remove` takes one out. A *change* is a set of linked substitutions with one start date.

A *finding* records that two parts are incompatible, and it *stands* until it's retracted. A toy that holds both parts has a *clash*, and can't be built. The *design* is all the recipes, standing findings and approved substitutions.

A *decision* is an approval, a cancellation, or a *move* of an approved change to another day. Each one is checked against every day from today on. It's refused if it would cause a clash, an empty recipe or a *misfit*, which is an `add` of a position that's already there, or a `replace` or a `remove` of one that isn't.

A *batch* is so many units of one toy, planned for one day. Its list follows the design until the batch is finished, and is then stored.

NOTES.md has the finer rules, but these three are worth knowing from the start:
- **To keep two parts apart in every change, record them as incompatible.** A link binds only its own change. If a spring and a gear are linked for April, another change can still bring in that spring alone in March.
- **A later change may have to be canceled or moved first.** If a gear is to be replaced in April, it can't be removed in March until that change is canceled.
- **Read a batch's list on the day of the build.** Finishing a batch stores the list for its `built_on`, since the service can't know which printout was used.

## Routes
Every route but `/healthz` needs a bearer token. Anyone who has one may read everything.

| Role | Write | Body |
|-|-|-|
| admin | `POST /accounts` | `name`, `role` |
| admin | `POST /accounts/:id/token` | None. The account's last token stops working. Account 1's is `ADMIN_TOKEN`, so it's refused |
| designer | `POST /parts` | `code`, `name`, `kind` (`bought`, `assembly` or `toy`), `recipe` |
| designer | `POST /incompatibilities` | `first`, `second`, `reason` |
| designer | `DELETE /incompatibilities/:id` | None. It retracts a standing finding |
| designer | `POST /changes` | `title`, `starts_on`, `substitutions`. Each has an `action`, an `assembly` and a `position`, and a `part` and a `quantity` unless it's a `remove` |
| buyer | `PUT /parts/:code/costs/:starts_on` | `unit_cost`, in yuan, to four places |
| lead | `POST /changes/:id/approve`, `/reject` or `/cancel` | |
| lead | `POST /changes/:id/move` | `starts_on` |
| lead | `POST /batches` | `toy`, `units`, `planned_for` |
| lead | `POST /batches/:id/finish` | `built_on` |
| lead | `POST /batches/:id/cancel` | |

| Read | What it shows |
|-|-|
| `GET /parts/:code/list?on=&units=` | All of a toy's or an assembly's parts, with counts, costs and clashes. The default is one unit, today |
| `GET /parts/:code?on=` | A part, and its own recipe on that day |
| `GET /changes/:id/impact` | The batches that a change touches and how, the outlook with the change in, and what its approval would be refused with |
| `GET /outlook` | `first_unbuildable_on`, under the approved changes. `unbuildable` has each toy and pair that clash from today on, with the earliest such day as `on`. They're in order of `on`, and then of `toy`, `first` and `second`, by bytes |
| `GET /batches/:id/list` | A planned batch's list as it now stands, or a finished one's as it was built |
| `GET /changes/:id`, `/batches/:id` | One of them |
| `GET /parts?kind=`, `/changes?status=`, `/batches?status=`, `/incompatibilities?status=`, `/parts/:code/costs` | A page of up to `limit`, which is 100 at most and by default. Pass its `next` as `after`. A finding's status is `standing`, the default, or `retracted` |

A read gets 400 for a query parameter that it doesn't take, which `error` names, and for an empty `on`. An empty `after`, `status` or `kind` counts as left out, except that a finding's `status` can't be empty. `/healthz` ignores its query.

An error is JSON with an `error` in words. A refusal has a `code` too, and `details` if it names parts or dates. A write that's repeated within a day, with the same `Idempotency-Key` header, is done once.

## What's proved
`stet prove` shows that these hold for every input.
- **The design.** It has exactly what's in the rows that it's built from. On any day, a position holds its latest substitution that has started, or else its original. It's absent, and counts for nothing, if that's a `remove` or there's neither.
- **Lists.** A list has each part that its toy or assembly holds that day, once, and no others. The count is the quantities multiplied down through the subassemblies and added up, times the number of units. The clashes that are found for it are exactly the toy's on that day.
- **Checks.** A decision passes its check only if the change's first day hasn't begun (for a move, neither day has), and from today on:
  - Every approved substitution that's still to start would fit, and no recipe would be empty.
  - No assembly would contain itself, and no list would be too large.
  - No toy would gain a clash.
  - Where a toy keeps a clash that it already had, the change that's being approved supplies neither part. One that's being moved may, but only on days when it did before.
  - A change that's being moved passes no other approved change to any of its positions. So once both of its days have come, every position holds what it would have without the move.
- **No needless refusals.** A decision that keeps to all of that passes its check, unless another approved change names one of its positions on the same day.
- **New toys.** A new toy or assembly passes its check exactly when it has no clash, no loop and no list that's too large, from today on.
- **Positions.** No decision leaves a misfit or an empty recipe on any day, past or future, if there was none before. So an absent position comes in only by an `add`, and an `add` never displaces a part.
- **Linked substitutions.** An approval starts all of a change's substitutions on its first day, and none before. A move takes them all to the new day, and a cancellation takes them all out. Every other substitution keeps its own day.
- **Days that have begun.** No decision alters a position or a count today or in the past.
- **Saving.** No route saves a decision unless a check has passed in the same transaction, and the change's first day (for a move, both days) is still to come. Today's date is read under a lock for that, in case midnight comes during the check. No route skips the read-back that's described below. That the route goes by the change's true status, date and substitutions is only tested.
- **Unbuildable dates.** Each toy that an outlook shows holds that pair on that date. From today on, no toy has a clash before the first date, and each toy and pair that clash are shown once, with their earliest day. The order of the entries is only tested.
- **Planned batches.** A planned batch's list has the exact parts for its toy and units, on its planned day or today, whichever is later.
- **Touched batches.** Of the batches that an impact looks at, one is touched exactly when the change alters one of its counts on that same day, or one of the two lists can't be made. Its differences are just the parts that alter, with their exact counts before and after.
- **Finishing.** The list that a batch is given to store has the exact parts for its toy and units, on its `built_on`, which is today or earlier. That a finished batch then shows its stored list is only tested.
- **Roles.** A caller counts as a designer, a buyer or a lead exactly when they signed in with that role. That each write needs its role is only tested.

**The code around these rules is only tested.** That includes handing them all of the rows, the right design and today's date, as when a new toy is checked, and putting what they find in a reply, such as a list's clashes. The proofs don't see SQL, the clock, the lock or JSON. They also say nothing of a request that panics or runs out of CPU time, which gets a 5xx and saves nothing.

## What's checked at run time
The database refuses any write that would break one of these:
- A change begins as proposed, and is approved or rejected once. Only an approved one can be canceled. Neither an approval nor a cancellation can begin once the change's first day has.
- A change's substitutions never change, and none is added once it's decided.
- A move alters only a change's date and `moved_by`, and goes to a day that hasn't begun. A change can't be moved if it's rejected or canceled, or approved and begun.
- No two approved changes name one position on one day.
- A part and its recipe stay as they were entered. A position that's recorded later holds nothing of its own, isn't in a bought part, and is added by a saved change.
- A `remove` has no part or quantity, and every other substitution has both.
- A finished batch has a stored list for its own toy, day and units, and neither is ever altered.
- A finding is never deleted or rewritten, and is retracted once at most. Just one for each pair stands.

Each approval, cancellation and move of an approved change also reads the approved substitutions back before it commits, and is undone unless they're the ones that it checked.

## What's only tested
`stet test --scripts` runs the tests, most of which call the real server beside a real Postgres.

Random runs of the server are compared with a plain model. They have three levels of subassemblies, loops, added and removed positions, moved changes, passing days, costs, retracted findings, and overdue and finished batches. They test these things:
- The statements load and save the right rows. So every check leaves out retracted findings, and has every position that its change or an approved one adds.
- An outlook and an impact are made from the right design and date, and an impact compares the right batches.
- A recipe is shown in the right order, and a refusal gives the right reason and details.
- A batch that's due or overdue, and is finished today, keeps the list that it showed.

Other tests cover these:
- A decision that's under way at midnight never alters a list or an impact that has been read, or a batch that has been finished, for the new day. Midnight is tried at each round trip of an approval, a cancellation, and a move in each direction. Every server takes the date from the database's clock, and the day turns at midnight in Shenzhen.
- Approvals at the same moment can't clash, misfit or empty a recipe, even on two servers, or with a cancellation. Moves that race each other or an approval can't clash or empty one, and two moves can't swap their changes' order.
- A crash or a retry never leaves half a change or half a finished batch, and a plan that's sent several times at once under one key makes one batch.
- Writes get their turns in order, and none fails because of others while it still has time.
- A malformed proposal or move gets 400, and so does a text that's too long or a query parameter that a read doesn't take. A move to the same day alters nothing.
- Costs and a batch's `overdue` are right, and each route asks for a token and for the right role.
- A database that an older build wrote reads as it did.
- A frozen server's locks are freed after a stall in mid-statement.

The scripts in slow/ are run by hand, as each one's first lines show. They test that a frozen server's locks are freed at other moments too, that slow decisions get through among other writes, that slow reads don't hold up parts lists, and that a large proposal doesn't stall a studio with 300,000 approved substitutions.

## Deploying it
`stet release` builds the service into out/. It needs `DATABASE_URL`, and a secret `ADMIN_TOKEN` of at least 16 bytes, such as `openssl rand -hex 16` prints. It also reads `HOST`, `PORT` and `HOSTS`. Several copies can share a database. Have them sign in to it as the same user, so that one can free another's locks.

A new build upgrades the database as it starts. **Stop any older build before an upgrade,** since it doesn't keep the newer rules.

## Size and waits
A check expands every toy for each future date on which it changes. With 1,000 toys of 100 lines, all sharing a motor that changes on 250 future dates, an approval took 1.5 s, an impact 3 s and a parts list 20 ms. Moving an approved change takes a little longer than approving it, and both take twice as long if every toy already has a clash. With 106 clashes in every toy, an outlook took 6 s and an impact 8 s. Many impacts at once in a studio of that size may time out. A decision whose check needs over 20 s fails, and saves nothing. A proposal of 11,500 adds, which nearly fills a request, took 2 s to save.

Writes to parts, findings and changes take turns, and one fails with 503 if it isn't done within 30 s. A decision's check holds one of its server's cores, so requests on that core wait, and `/healthz` answers 503 once that has lasted a second. Give a monitor 30 s before it acts on that. Each write that's waiting for its turn holds one of its server's 16 database connections, so a burst of them can hold up reads too.

A server that freezes at any point in a write can hold up the others' lists, impacts, plans, finishes and design writes for about 20 s. **If more writes are waiting on the frozen server, allow 45 s,** so a write on another may get 503 and have to be sent again. We measured 30 s. Each server has one more connection, on which it looks every second for a frozen server's transaction, and ends it.
