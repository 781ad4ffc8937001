# Notes

## Open questions about the spec
None.

## Rules that must always hold
1. I get every path that matches my pattern exactly once, and no other, whatever page size or work allowance I ask for.
2. No path that I get uses the same edge twice.
3. My cursor sees just what anyone had committed when I opened it, and nothing of my open transaction. No later commit changes its paths, their order or what `FULL` shows of them, even my own or one in the middle of a FETCH.
4. A fetch stops as soon as my page is full or my allowance is used up, and no sooner unless it has finished. I can always carry on from there.
5. My search starts from the part of the pattern that has the fewest candidates.
6. My transaction is saved whole or not at all, and once it's confirmed it's never lost, unless the data files are cut or their folder is swapped while the server runs. A crash never brings back what it replaced or deleted.
7. No commit leaves an edge without both of its ends. An edge's number never comes to mean another edge, even if one transaction added and deleted it.
8. `FULL` changes only how my paths are written. I get the same paths, in the same order and the same pages, for the same units of work.
9. Every node and edge in a full path comes with all of its labels and properties, each time that it comes.
10. What the server confirmed, it serves after a restart with the same memory limit.
11. My valid transaction is never refused for taking long, and lack of memory never leaves it saved without `OK` or `ERR uncertain`.

## Other rules that a user would notice

### Syntax
- Verbs, `DETACH` and `FULL` can be in either case, and everything else is case-sensitive.
- `FULL` has to be the line's last word, once, with a space before it. Otherwise the FETCH gets `ERR syntax`, and the cursor doesn't move.
- A variable-length hop needs a greatest length, so `*` and `*2..` are refused.

### Transactions
- A refused BEGIN, NODE, EDGE, REPLACE or DELETE spoils the open transaction, so that its COMMIT saves nothing. Other refusals don't.
- COMMIT ends the transaction, even if it's refused. But a COMMIT or a ROLLBACK that gets `ERR syntax` does nothing, and can be sent again. Ending a transaction closes no cursor.
- At COMMIT each line acts on the latest committed graph as the earlier lines left it, and the first to fail gives the reply. Of two sessions that replace the same thing, the later commit wins.
- A deleted node's key is free again, even in the same transaction, and a new node with that key has nothing of the old one.
- Loops and parallel edges are allowed, so resending an `uncertain` transaction that has only edges may add them twice.
- A transaction is large by what it adds and removes, and not by the length of its lines. A large one doesn't begin until the server has been up for two seconds.

### Paths
- Two matches are the same path when they have the same nodes and edges in the same order. So a path that fits in several ways is returned once, and a path and its reverse are two. A path may visit a node twice.
- Paths come in no promised order, and each reads from the pattern's left to its right. An edge's `from` and `to` are its own, whichever way the path goes along it.
- A missing property fails every test, even `!=`. Values of different types are unequal, and never in order. Strings are ordered by their bytes, and `false` is below `true`.

### Work
- A part's candidates are counted in the cursor's snapshot, by its key, or else by its rarest label or property. Strings that share their first 256 characters count as equal for this. A hop that may have no edges is never the start.
- "Most selective" doesn't count a node's edges, and of two nodes with as many candidates the first is the start. So `(#hub)-[]->(#leaf)` tries all of the hub's edges, where `(#leaf)<-[]-(#hub)` tries only the leaf's.
- A path is returned as soon as it's first found, but finding it again from another start is charged as work. A remembered dead end costs no unit, and nor does anything outside the snapshot.
- `MORE` doesn't promise another path, and may follow an empty page. Finding that nothing is left can take a last unit of work.

### Connections
- A cursor belongs to one session. A session's cursors and open transaction end with its connection.
- Besides closing a slow client, the server closes a connection after a line that's too long or doesn't begin with a verb (an empty one too), after ten idle minutes, or if the session needs memory when none is left.
- A FETCH doesn't stop when its client has gone, since a client may close its sending side and still read. One that has nothing to send uses up its allowance.
- New clients aren't made to wait while the server is busy. Long fetches share its one core, and all slow down together.

### Memory and files
- The memory of what a commit removed can be used again once every older cursor has ended. When memory is nearly full, small deletions still work, unless cursors have taken what was left.
- A commit that needs memory that isn't there gets `ERR unavailable`, or `ERR uncertain` if its save had begun. Its connection may instead be closed before anything is saved, but a client can't tell that from a crash.
- With no cursor open, the time of a search or a restart follows the size of the graph, and not the length of its history. But a restart still reads what was deleted or replaced until the files are rewritten. That happens once the graph has lost over half of its nodes and edges, and over 1,000, or once the files have grown or eight hours have passed.
- After a crash, the server starts on a data file that has been cut short. It takes that for a crash in mid-write, logs a line, and does without the commits that were cut off. After a clean stop, it doesn't start on one.
