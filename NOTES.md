# Notes

## Rules that must always hold
1. No change puts incompatible parts in one toy, on its first day or on any later one.
2. Linked substitutions start on the same day, or none of them starts.
3. Part counts multiply exactly through subassemblies. They're never rounded, wrapped or cut short.
4. A finished batch keeps the list that it was built from. So one that's due or overdue, and is finished as built today, keeps exactly the parts and counts that its list showed today.
5. Once a day has begun, no change alters that day's parts, and it neither gains nor loses a position.
6. The first unbuildable date that we show is real, and there's no earlier one from today on. An outlook or an impact shows every toy and pair that clash from today on, once each, at its earliest date, and no others.
7. Only a production lead approves or moves a change, only a designer proposes one, and only a buyer enters a cost.
8. A finding is never lost or rewritten. It's retracted once at most, and a retracted one never blocks anything.
9. Every approved substitution fits: on the day before it starts, its position is absent for an `add`, and present for a `replace` or a `remove`. So a removed position returns only by an `add`.
10. No toy or assembly is ever left without a position, whatever is approved, moved or canceled, in any order or at once.
11. A move shifts just one change, which keeps its id, title, substitutions, status, proposer and approver. Every other change, and every batch, keeps its own date.
12. A move never alters the order of the approved changes to any position.
13. A valid write that gets its turn within 30 s never fails because of other writes.

## Other rules that a user would notice
README.md explains the words that these use.

### Parts and recipes
- A code is 1 to 40 capital letters, digits and hyphens. A part's name or a change's title has up to 200 characters, a position's name 40, and a reason 2,000.
- A quantity, a batch's units and a unit cost are each at most 1,000,000. One toy or assembly holds at most 1,000,000,000 of a part, and has at most 1,000 lines with every subassembly written out, counting its own.
- A recipe can only be edited by substitutions. A part is never deleted, and a toy can't be retired or be a part of anything else.
- A position is known by its assembly and its exact name, so two changes that add one name mean the same position. An absent position counts for nothing in parts, costs, clashes or the size limits, and an unapproved `add` shows only in its own change and impact.
- A recipe gives its entered positions in their order, even if they were removed and added again, and then the others by name, in byte order.

### Lists and costs
- "Today" is the date in Shenzhen (UTC+8), by the database's clock.
- A list can be asked for any date. For days before a part was entered, it shows the recipe that it was entered with.
- A cost lasts until the part's next one, and can be backdated or corrected. Only bought parts have costs. A list has no total while one of them is unpriced, and totals are sent as text.

### Findings
- A finding has no dates. It applies to bought parts and subassemblies at any depth, and only inside a toy. Only a clash makes a toy unbuildable: a part with no cost doesn't, and stock isn't tracked.
- A finding is recorded even if it makes a toy unbuildable. A new toy is refused if it would have a clash today or on any later day.
- Any designer may retract any finding. It stays on record with `retracted_by` and `retracted_on`, which are null while it stands, and its pair can be recorded again as a new finding.

### Proposals
- A change can't start today or be backdated. It has one start date and is approved whole. Two changes can't be linked afterward, so propose one that has the substitutions of both.
- A proposal gets 400 for an unknown or null action, for fields that don't suit its action, for a position that it names twice or an `add` to a bought part (`bad_change`), and for an `add` to an unknown assembly (`unknown_part`). A `replace` or a `remove` has to name a position that was entered, or that a saved change of any status adds (`unknown_position`).
- A proposal that would clash, misfit or empty a recipe is saved. It's the approval that's refused.

### Decisions
- Changes may be approved in any order, and a substitution lasts until the next approved one for the same position. An approval is for the date that the change has at that moment, even if it was moved after the lead read it.
- An approved change is canceled whole. A rejected or canceled change is final, and gets 409 `wrong_status` for a decision, a move or an impact.
- A decision is judged by the design that it leaves, so a change that can't be canceled may still be moved. It's refused with 409 for the first of these that applies:
  1. `too_late`: the change's first day has begun, or begins during the check. For a move, that's its old day or its new one.
  2. `position_taken`: another approved change names one of its positions on the same day, whatever their actions.
  3. `position_exists` or `position_absent`: some approved substitution wouldn't fit. The `details` name one of the earliest, and its `change`.
  4. `empty_recipe`: a recipe would have no position. One of the earliest is named.
  5. `incompatible`, `contains_itself` or `too_large`: the decision is to blame for a clash, or a toy or an assembly would have no list.
  6. `out_of_order`: a move would pass, in either direction, another approved change that names one of its positions. The `details` give one of the earliest as `change`, its day as `on`, and a shared `assembly` and `position`.
- Any decision is to blame for a clash that it adds: a toy, a pair and a day that had none, even between other changes' parts. So a change that repairs a clash can't be put off.
- An approval is also to blame for a clash that the toy already has, if the change supplies either part, even inside a subassembly or just in another quantity. An `add` or a `replace` supplies its part, and a `remove` supplies nothing. The same goes for a move, but only on days when the change supplied neither part before. So a change that a later finding is against can be put off, but can't be moved back.
- A change that's proposed or approved can be moved to any day after today, and `moved_by` shows who last moved it, or null. Any other day is `too_late`, even if it's the day that the change has. Otherwise a move to that same day alters nothing, not even `moved_by`. A proposal's move has no other check, even if it missed its day.

### Impacts
- An impact is refused if the change leaves no design to show: its position is taken that day, a substitution wouldn't fit, or an assembly would be empty, contain itself or be too large. It gets the 409 that its approval would, which is `too_late` once its first day has begun.
- An approved change's impact never fails for a misfit or an empty recipe. In the design without it, every other `add` or `replace` still fills its position, every other `remove` empties it, and an empty recipe has no parts.
- A change touches a planned batch if it alters the count of some part on that batch's day. Touched batches are in order of `planned_for`, and then of id. A touched batch's `differences` is null if the toy would have no list at all without the change.

### Batches
- A batch is planned for today or later, on a day when its toy can be built. To move it, cancel it and plan another.
- A batch is overdue while it's still planned and its `planned_for` is before today. It then counts as planned for today, in its list and in impacts, though `planned_for` stays as it was entered. Every batch is shown with `overdue`, true or false.
- A batch is finished with the day that it was really built, from the day it was entered up to today. A clash doesn't stop that. A finish is final: its list keeps the costs and clashes that were known then, whatever is later priced or retracted.

### Accounts and writes
- An admin manages accounts and can read, but can't do the other three roles' work as an admin. An admin is trusted, though, and may get any other account's token, and so act in its name. No route looks up an account.
- Writes to parts, findings and changes get their turns in the order that they reach the database, so they wait while a decision is being checked. Planning or finishing a batch only waits while one is being saved.
- A write that's repeated with its `Idempotency-Key` gets the first reply, even if the batch has since become overdue or the finding has been retracted.
