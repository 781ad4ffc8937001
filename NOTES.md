# Notes

## Open questions about the spec
- **When are two matches the same path?** Taken as: when they have the same nodes and edges in the same order. So a path that fits a pattern in several ways is returned once, and a path and its reverse are two paths.
- **May a path visit a node twice?** Taken as yes, since the spec only rules out repeated edges.
- **Does a pattern see its own session's uncommitted additions?** Taken as no. A traversal sees what had been committed when it began, by anyone.
- **Can anything be changed or deleted?** The spec only speaks of adding, so no. Snapshots rely on that.
- **Does "a way to continue" outlive its connection?** Taken as no. A cursor belongs to one session.
- **Who may connect?** The spec has no users, so there's no sign-in, and the server listens only on the loopback address.

## Rules that must always hold
1. I get every path that matches my pattern exactly once, and no other, whatever page size or work allowance I ask for.
2. No path that I get uses the same edge twice.
3. My open traversal never shows me anything that was committed after it began.
4. A fetch stops as soon as my page is full or my allowance is used up, and no sooner unless it has finished. I can always carry on from there.
5. My search starts from the part of the pattern that has the fewest candidates.
6. My transaction is saved whole or not at all, and once it's confirmed it's never lost.
