# Notes

## Open questions about the spec
- **When are two matches the same path?** Taken as: when they have the same nodes and edges in the same order. So a path that fits a pattern in several ways is returned once, and a path and its reverse are two paths.
- **May a path visit a node twice?** Taken as yes, since the spec only rules out repeated edges.
- **Does a pattern see its own session's uncommitted additions?** Taken as no. A traversal sees what had been committed when it began, by anyone.
- **Can anything be changed or deleted?** The spec only speaks of adding, so no. Snapshots rely on that.
- **Does "a way to continue" outlive its connection?** Taken as no. A cursor belongs to one session.
- **Who may connect?** The spec has no users, so there's no sign-in, and the server listens only on the loopback address.
- **Should "most selective" count a node's edges too?** Taken as no, and of two nodes with as many candidates the first is the start. So `(#hub)-[]->(#leaf)` tries all of the hub's edges, where `(#leaf)<-[]-(#hub)` tries only the leaf's.
- **Should a FETCH stop when its client has gone?** Taken as no, since a client may close its sending side and still read. One that has nothing to send uses up its allowance.
- **Should the server start on a data file that has been cut short?** The store takes that for a crash in mid-write, logs a line, and starts without the commits that were cut off.

## Rules that must always hold
1. I get every path that matches my pattern exactly once, and no other, whatever page size or work allowance I ask for.
2. No path that I get uses the same edge twice.
3. My open traversal never shows me anything that was committed after it began.
4. A fetch stops as soon as my page is full or my allowance is used up, and no sooner unless it has finished. I can always carry on from there.
5. My search starts from the part of the pattern that has the fewest candidates.
6. My transaction is saved whole or not at all, and once it's confirmed it's never lost.

## Other rules that a user would notice
- A refused BEGIN, NODE or EDGE spoils the open transaction, so that its COMMIT saves nothing. Other refusals don't.
- A repeated key or a missing end is reported at COMMIT. An edge's ends have to be committed already, or come before it in its transaction.
- COMMIT ends the transaction, even if it's refused. But a COMMIT or a ROLLBACK that gets `ERR syntax` does nothing, and can be sent again.
- Edges are numbered from 0, in the order of their commits. Loops and parallel edges are allowed, so resending an `uncertain` transaction that has only edges may add them twice.
- GET shows the latest committed graph. A transaction can be open beside cursors, and ending it doesn't close them.
- A variable-length hop needs a greatest length. `*` and `*2..` are refused.
- A missing property fails every test, even `!=`. Values of different types are unequal, and never in order. Strings are ordered by their bytes, and `false` is below `true`. There are no fractions.
- Paths come in no promised order, and each reads from the pattern's left to its right.
- A path is returned as soon as it's first found. If it fits with the search's start in several places, finding it again from the others is charged as work.
- `MORE` doesn't promise another path, and may follow an empty page. Finding that nothing is left can take a last unit of work.
- A part's candidates are counted by its key, or else by its rarest label or property. Strings that share their first 256 characters count as equal for this. A hop that may have no edges is never the start.
- Passing over what was committed after a cursor began isn't charged as work, though it takes time if the search starts from a range of values.
- New clients aren't made to wait while the server is busy. Long fetches share its one core, and all slow down together.
- Verbs can be in either case, and everything else is case-sensitive.
- The server closes a connection after a line that's too long or doesn't begin with a verb (an empty one too), after ten idle minutes, or if the session needs memory when none is left. Its transaction and its cursors go with it.
