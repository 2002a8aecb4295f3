# Reviews

## 2027-01-08, at 366b442
**No bug found.**

### What I tried
All of this was on two copies of the built server, sharing one database.
- About 26,000 random steps against a new model, with days passing: proposals of all three actions, decisions, moves, findings, costs and batches. Every list, total, impact, outlook and refusal code agreed.
- Odd names (Chinese, braces, quotes, a NUL), odd costs, the years 1 and 9999, bad paths and cursors, and paging.
- A move by a stranger and by each wrong role. One `Idempotency-Key` repeated, sent four times at once, and reused for another change, day or lead. A server killed in mid-move, restarted and asked again.
- Bursts of 300 proposals, approvals, moves, costs, plans and finishes. A slow move among other writes, with and without keys.
- Subassemblies 998 deep, moves that pass 1,000 lines, the largest count and cost in a finished batch, and changes of 11,000 substitutions. With 1,000 toys and 250 dates, a move took 3.5 s, and an impact on 20,000 batches 4 s.

I didn't try an upgrade, a frozen server, or midnight falling inside a request.

### For the owner to decide
I saw each of these. They keep to NOTES.md, but could hurt a user. The motor begins with SPRING-1 and GEAR-1, and change A fits SPRING-2 and GEAR-2 from 01-18.

1. **Putting a change off can undo a newer one, with no warning.** A is approved, and so is B, which fits SPRING-3 from 01-23. Moving A to 01-28 gets 200. From that day on the motor has SPRING-2, where it had SPRING-3, and B still shows as approved. Should a move past another change to the same position be refused, or flagged?
2. **A repair that's late can't be put off.** A is approved, and a finding says that SPRING-1 and GEAR-1 clash. The new springs slip to 01-21. Moving A there gets 409 `incompatible`, and so does canceling it. So a batch for 01-20 goes on listing springs that won't have come. The move passes if a designer first retracts the finding, though it's true. Should a lead be able to postpone a repair?
3. **A lead can approve a date that they never saw.** A is proposed, and a batch is planned for 01-13. One lead reads A's impact, which touches no batch. Another moves A to 01-10. The first lead's approval gets 200, for 01-10, which is before that batch. Should an approval be able to name the date that it expects?
4. **A move can't always be taken back.** A is approved, and a finding then says that SPRING-2 and GEAR-2 clash. Putting A off gets 200, but moving it back gets 409 `incompatible`. This bears on the open question in NOTES.md.
5. **A late invoice never reaches a finished batch.** A batch that's finished while a part is unpriced has a null `total_cost` for good, even once that cost is backdated.
6. **Many impacts at once time out in a large studio.** With 1,000 toys and 250 dates, eight at once on one server took 19 s. Of twenty, fourteen got 504. "Size" in README.md gives only the time for one.

Two gaps that NOTES.md already accepts are as it says: another change can bring in a linked spring alone, and an admin can take a lead's token and move a change in that lead's name.

### What README.md calls proved
In a scratch copy I made these seven slips together, and all 153 claims were still proved. The committed code has none of them, and I didn't run the tests on that copy.
- A new toy is checked against the design from before it was added.
- An approved change that's put off is passed on as a proposal, so it skips its check and its read-back.
- Only a change's first substitution is handed to its check.
- Only the first finding is put in the design.
- `GET /parts/:code/list` drops its clashes.
- A finished batch shows a fresh list, for one unit today, in place of its stored one.
- Anyone who's signed in can enter a cost.

## 2027-01-08, at ccee60d
**Two bugs,** in which valid writes get 503. I found no wrong list, lost data or wrong access.

### Bugs
1. **A frozen server can stop the others' design writes until it's killed.**
   - *Input.* Run two servers on one database. Enter MOTOR, and 1,000 toys with codes like `WALKING-CRAB-0001`. Each has MOTOR and 99 other positions, like `shell screw 1` holding `SHELL-SCREW-0001`. Propose a change to MOTOR, send its approval to the first server, and give that one SIGSTOP about 25 ms later. Then keep sending `POST /parts` to the second.
   - *Right answer.* 201 within about 20 s. README.md says that a server that freezes in the middle of a decision can hold up the others' design writes "for 20 s".
   - *What it did.* Six tries in a row each waited 30 s and got 503. After 182 s I killed the frozen server, and the next try got 201 at once. I tried this once at that size. With 39 positions to a toy and short codes, 40 brief freezes showed no sign of it.
   - *A milder case.* In bug 2's studio, send the first server an approval and then a `POST /parts`, and freeze it 0.5 s later. A write on the second got 503 after 30 s, and its retry passed at 40 s. With no write waiting behind the approval, the hold-up was 20 s, as promised.
2. **Approvals and new parts get 503 when they should wait their turn.**
   - *Input.* Run one server. MOTOR has 60 positions and an approved change on each of 100 future dates, and each of 1,000 toys has MOTOR and 38 bought parts. An approval alone takes 1.1 s. Four clients each add bought parts, one after another, as an import would. Meanwhile a lead approves 20 harmless proposals for MOTOR, one at a time, pausing 0.5 s before each.
   - *Right answer.* All of them pass. NOTES.md says that these writes "take turns, so they wait while an approval is being checked". README.md says that slow decisions get through among other writes, and that one gets 503 "if it isn't done within 30 s".
   - *What it did.* Six of the 20 approvals got 503 `it can't be done now`, after 0.7 to 1.1 s. So did 26 of 424 parts, each within 3.4 s. With two clients, 2 approvals and 5 parts failed, and with one client none did. With no import, one of twelve approvals sent at once got 503, after 20 s. The failed approvals stayed proposed. Imports of up to eight clients all passed while nothing was being approved.

### What I tried
I looked where the last review didn't, on built servers and a real Postgres. Apart from the bugs above, all of it held. As the issue asked, I didn't check what README.md calls proved.
- Upgrades from four older builds (3fd51e9, a4e3377, b55ca0f and fb79cc6), with two new servers starting at once. Old rows read the same, and old keys were still honored. The build from before moves worked beside the new one, and the other three wouldn't restart. A dump and a restore.
- Midnight during or just after 28 slow approvals, cancellations and moves, while a second server read lists and finished a batch for the new day.
- A server frozen in mid-approval, and then resumed or killed.
- A minute of mixed writes on two servers, with 179 database connections cut and each failure retried under its key. Each part, change and batch was saved once.
- A token replaced 20 times at once, and an old one tried on the other server. Six writes other than a move, each sent six times at once under one key.
- Codes and names that resemble other things (`NULL`, `1E5`, `\N`, `{a,b}`), a body in GBK, repeated fields, and odd spellings of numbers and dates.
- A finished batch's list of over 1 MiB, with 999 parts and 998 clashes. Changes of 10,800 substitutions, on a database whose statistics were taken while it was tiny.

I didn't try a restart of Postgres itself, a pooler, or a database that doesn't sort text by bytes.

### For the owner to decide
I saw each of these. They break no rule in README.md or NOTES.md, but could hurt a user. Change A is as in the review above.

1. **A toy's first clash hides its later ones.** A is approved. Findings then say that SPRING-1 clashes with GEAR-1, and SPRING-2 with the crab's shell. The outlook and A's impact name only the first pair, so A looks like the repair, though the crab can't be built after it either. Only a list for a later day shows that. Should they show each clash?
2. **A toy can't be retired.** One that's no longer made still blocks A if its shell clashes with SPRING-2, and still counts in the outlook. A passes once another change takes the motor out of that toy. Should a lead be able to retire one?
3. **A mistyped query gets a different list, with 200.** `?date=2027-03-01` and an empty `?on=` give today's parts, and `?unit=5` gives one unit's. The reply does show the day and the units that it used. Should those get 400?
4. **Finishing the wrong batch can't be undone.** One that's planned for 03-09 can be finished as built on 01-08, with no warning, and can't then be canceled. Should a lead be able to mark a finish as a mistake?
5. **Nobody can look up an account.** `approved_by` and `moved_by` are numbers, and no route gives their names, even to an admin. An admin who hasn't kept a leaver's number can't tell whose token to replace. Should there be a list of accounts?
