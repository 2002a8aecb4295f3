# Notes

## Open questions about the spec
- Should `GET /incompatibilities?status=` count as `standing`? For now it gets 400, as it always has, though the other lists take an empty `status`.

## Rules that must always hold
1. No change puts incompatible parts in one toy, on its first day or on any later one.
2. Linked substitutions start on the same day, or none of them starts.
3. Part counts multiply exactly through subassemblies. They're never rounded, wrapped or cut short.
4. A finished batch keeps the list that it was built from.
5. Once a day has begun, no change alters that day's parts, and it neither gains nor loses a position.
6. The first unbuildable date that we show is real, and there's no earlier one from today on. An outlook or an impact shows every toy and pair that clash from today on, once each, at its earliest date, and no others.
7. Only a production lead approves or moves a change, only a designer proposes one, and only a buyer enters a cost.
8. A batch that's due or overdue, and is finished as built today, keeps exactly the parts and counts that its list showed today.
9. A finding is never lost or rewritten. It's retracted once at most, and a retracted one never blocks anything.
10. Every approved substitution fits: on the day before it starts, its position is absent for an `add`, and present for a `replace` or a `remove`. So a removed position returns only by an `add`.
11. No toy or assembly is ever left without a position, whatever is approved, moved or canceled, in any order or at once.
12. A moved change is the same change: it keeps its id, title, substitutions, status, proposer and approver.
13. A move shifts just that change. Every other change, and every batch, keeps its own date.
14. A move never alters the order of the approved changes to any position.
15. A valid write that gets its turn within 30 s never fails because of other writes.

## Other rules that a user would notice
- "Today" is the date in Shenzhen (UTC+8), by the database's clock.
- A toy is unbuildable if it holds two parts that a standing finding says are incompatible. A part with no cost doesn't stop a build, and stock isn't tracked.
- A finding about a design that's already approved is recorded, and the toy shows as unbuildable. A change is then refused if it puts either of those parts in that toy, even inside a subassembly or just in another quantity. An `add` supplies its part as a `replace` does, and a `remove` supplies nothing. A change that supplies neither part isn't refused. A cancellation is refused only for a clash that it adds: a toy, a pair and a day that had none.
- Substitutions are linked by being in one change, which has one start date and is approved whole. Two changes can't be linked afterward: propose one that has the substitutions of both.
- A link binds only its own change. Another change may bring in one of its parts alone, unless a finding forbids that.
- A change can't start today or be backdated. It has to be approved by the day before it starts.
- An approval or a cancellation is refused as too late if the change's first day begins while it's being checked. So is an approved change's move, if its old day or its new one does.
- Writes to parts, incompatibilities and changes take turns, in the order that they reach the database, so they wait while an approval is being checked. Planning or finishing a batch only waits while a decision is being saved.
- A substitution lasts until the next approved one for the same position. Changes may be approved in any order, but two can't name one position on the same day, whatever their actions.
- A recipe can only be edited by substitutions. Parts are never deleted.
- A position is known by its assembly and its exact name, so two changes that add one name mean the same position. An absent position counts for nothing in parts, costs, clashes or the size limits, and an unapproved `add` shows only in its own change and impact.
- A recipe gives its entered positions in their order, even if they were removed and added again, and then the others by name, in byte order.
- A proposal gets 400 for an unknown or null action, for fields that don't suit its action, for a position that it names twice or an `add` to a bought part (`bad_change`), and for an `add` to an unknown assembly (`unknown_part`). A `replace` or a `remove` has to name a position that was entered, or that a saved change of any status adds (`unknown_position`).
- A proposal that would clash, misfit or empty a recipe is saved. It's the approval that's refused.
- A decision's refusals come in this order: `too_late`, `position_taken`, a misfit (`position_exists` or `position_absent`), `empty_recipe`, and then clashes, loops and size. Among several misfits, or several empty recipes, one of the earliest is named.
- An approved change can be canceled, whole, until the day before it starts, unless that would add a clash or a loop, or leave a misfit, an empty recipe or a list that's too large. A rejected or canceled change is final.
- A move gets 409 `wrong_status` for a rejected or canceled change, and then `too_late` unless the new day is after today, even if it's the day that the change has. Otherwise a move to that same day alters nothing, not even `moved_by`.
- A proposal's move has no other check, even if it missed its day. An approved change's move is a decision, with a decision's refusals, and is `too_late` once the old day has begun. It's judged by the design that it leaves, so a change that can't be canceled may still be moved.
- A move is refused for a clash that it adds, even between other changes' parts on the days that it gives up. It's also refused if the change would supply a part of a standing clash, on a day when it supplied neither.
- `out_of_order` comes after all of a move's other refusals. If the move would pass several changes, one of the earliest is named, whichever way it goes.
- An impact is refused with 409 if the change is rejected or canceled, or if it leaves no design to show: its position is taken that day, a substitution wouldn't fit, or an assembly would be empty, contain itself or be too large. The 409 is then its approval's, which is `too_late` once its first day has begun.
- An approved change's impact never fails for a misfit or an empty recipe. In the design without it, every other `add` or `replace` still fills its position, every other `remove` empties it, and an empty recipe has no parts.
- A change touches a planned batch if it alters the count of some part on that batch's day, which is today if it's overdue. Touched batches are in order of `planned_for`, and then of id. A touched batch's `differences` is null if the toy would have no list at all without the change.
- An incompatibility has no dates. It applies to bought parts and subassemblies at any depth, and only inside a toy. A toy is never a part of anything else.
- A new toy is refused if it would hold incompatible parts today or on any later day.
- A list can be asked for any date. For days before a part was entered, it shows the recipe that it was entered with.
- A cost lasts until the part's next one, and can be backdated or corrected. Only bought parts have costs. A list has no total while one of them is unpriced, and totals are sent as text.
- A batch is planned for today or later, on a day when its toy can be built. To move it, cancel it and plan another.
- A batch is finished with the day that it was really built, from the day it was entered up to today. A clash doesn't stop that. Its list keeps the costs and clashes that were known when it was finished, even if a finding is later retracted.
- A write that's repeated with its `Idempotency-Key` gets the first reply, even if the batch has since become overdue or the finding has been retracted.
- A code is 1 to 40 capital letters, digits and hyphens. A name or a title has up to 200 characters, a position's name 40, and a reason 2,000.
- A quantity, a batch's units and a unit cost are each at most 1,000,000. One toy or assembly holds at most 1,000,000,000 of a part, and has at most 1,000 lines with every subassembly written out, counting its own.
- An admin manages accounts and can read, but can't do the other three roles' work as an admin. An admin is trusted, though, and may get any other account's token, and so act in its name.
- The waits and limits under "Size" in README.md are acceptable.

## Limits that the owner accepts
- An approved change that a later finding is against may be put off, though it can't be moved back.
- A change that repairs a clash can't be put off.
- An approval is for the date that the change has at that moment, even if it was moved after the lead read it.
- A finish is final, and later costs never reach its list.
- Toys can't be retired, and accounts can't be looked up.
- Many impacts at once in a large studio may time out.
