# Notes

## Open questions about the spec
- **What makes a toy unbuildable?** We take it to mean that the toy holds two parts that are recorded as incompatible. A part with no cost doesn't stop a build, and stock isn't tracked.
- **What if an incompatibility is found in a design that's already approved?** It's a fact, so it's recorded, and the toy shows as unbuildable. A change is then refused only for a clash that it adds: a toy, a pair of parts and a day that had no clash without it. Otherwise one bad toy would block every change, even those that mend it.
- **How are substitutions linked?** By being in one change, which has one start date and is approved whole. Two changes can't be linked afterward: propose one that has the substitutions of both.
- **May a change start today, or be backdated?** No. It has to be approved by the day before it starts, so that the list doesn't move under a batch that's being built.

## Rules that must always hold
1. No change puts incompatible parts in one toy, on its first day or on any later one.
2. Linked substitutions start on the same day, or none of them starts.
3. Part counts multiply exactly through subassemblies. They're never rounded, wrapped or cut short.
4. A finished batch keeps the list that it was built from.
5. Once a day has begun, no change alters that day's parts.
6. The first unbuildable date that we show is real, and there's no earlier one from today on.
7. Only a production lead approves a change, only a designer proposes one, and only a buyer enters a cost.

## Other rules that a user would notice
- "Today" is the date in Shenzhen (UTC+8).
