# Notes

## Open questions about the spec
- **Is a number given after adoption frozen too?** Taken as yes, at once. A new 4A can be repealed, but not undone or deleted.
- **May an adopted clause move?** Taken as no, since its number would change. Repeal it, and insert its words at the new place.
- **What follows the last adopted section?** The next whole number, as in statutes: 5 after 4. It's 4A only when there's a 5 already.

## Rules that must always hold
1. A reference names the clause that I attached it to, whatever I add, split or move.
2. If that clause is gone, the reference is flagged. It never slides onto another clause.
3. An adopted number never changes, and is never given to another clause.
4. No two clauses have the same number, and the numbers run in order.
5. A cited range takes in a new clause only if I was asked and said yes.
6. What I've finished typing is saved, or I'm told that it isn't.
