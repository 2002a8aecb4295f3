# Reviews

## 2027-01-08, at 366b442
**No bug found.**

### What I tried
All of this was on two copies of the built server, sharing one database.
- About 26,000 random steps against a new model, with days passing: proposals of all three actions, decisions, moves, findings, costs and batches. Every list, total, impact, outlook and refusal code agreed.
- Odd names (Chinese, braces, quotes, a NUL), odd costs, the years 1 and 9999, bad paths and cursors, and paging.
- A move by a stranger and by each wrong role. One `Idempotency-Key` repeated, sent four times at once, and reused for another change, day or lead. A server killed in mid-move, restarted and asked again.
- Bursts of 300 proposals, approvals, moves, costs, plans and finishes. A slow move among other writes, with and without keys.
- Subassemblies 998 deep, moves that pass 1,000 lines, the largest count and cost in a finished batch, and changes of 11,000 substitutions. With 1,000 toys and 250 dates, a move took 3.5 s, and an impact on 20,000 batches 4 s.

I didn't try an upgrade, a frozen server, or midnight falling inside a request.

### For the owner to decide
I saw each of these. They keep to NOTES.md, but could hurt a user. The motor begins with SPRING-1 and GEAR-1, and change A fits SPRING-2 and GEAR-2 from 01-18.

1. **Putting a change off can undo a newer one, with no warning.** A is approved, and so is B, which fits SPRING-3 from 01-23. Moving A to 01-28 gets 200. From that day on the motor has SPRING-2, where it had SPRING-3, and B still shows as approved. Should a move past another change to the same position be refused, or flagged?
2. **A repair that's late can't be put off.** A is approved, and a finding says that SPRING-1 and GEAR-1 clash. The new springs slip to 01-21. Moving A there gets 409 `incompatible`, and so does canceling it. So a batch for 01-20 goes on listing springs that won't have come. The move passes if a designer first retracts the finding, though it's true. Should a lead be able to postpone a repair?
3. **A lead can approve a date that they never saw.** A is proposed, and a batch is planned for 01-13. One lead reads A's impact, which touches no batch. Another moves A to 01-10. The first lead's approval gets 200, for 01-10, which is before that batch. Should an approval be able to name the date that it expects?
4. **A move can't always be taken back.** A is approved, and a finding then says that SPRING-2 and GEAR-2 clash. Putting A off gets 200, but moving it back gets 409 `incompatible`. This bears on the open question in NOTES.md.
5. **A late invoice never reaches a finished batch.** A batch that's finished while a part is unpriced has a null `total_cost` for good, even once that cost is backdated.
6. **Many impacts at once time out in a large studio.** With 1,000 toys and 250 dates, eight at once on one server took 19 s. Of twenty, fourteen got 504. "Size" in README.md gives only the time for one.

Two gaps that NOTES.md already accepts are as it says: another change can bring in a linked spring alone, and an admin can take a lead's token and move a change in that lead's name.

### What README.md calls proved
In a scratch copy I made these seven slips together, and all 153 claims were still proved. The committed code has none of them, and I didn't run the tests on that copy.
- A new toy is checked against the design from before it was added.
- An approved change that's put off is passed on as a proposal, so it skips its check and its read-back.
- Only a change's first substitution is handed to its check.
- Only the first finding is put in the design.
- `GET /parts/:code/list` drops its clashes.
- A finished batch shows a fresh list, for one unit today, in place of its stored one.
- Anyone who's signed in can enter a cost.
