# Notes

## Open questions about the spec
None.

## Rules that must always hold
1. I get every path that matches my pattern exactly once, and no other, whatever page size or work allowance I ask for.
2. No path that I get uses the same edge twice.
3. My open cursor gives exactly the paths that matched when I opened it, each once, whatever is added, replaced or deleted afterward.
4. A fetch stops as soon as my page is full or my allowance is used up, and no sooner unless it has finished. I can always carry on from there.
5. My search starts from the part of the pattern that has the fewest candidates.
6. My transaction is saved whole or not at all, and once it's confirmed it's never lost, unless the data files are cut or their folder is swapped while the server runs. A crash never brings back what it replaced or deleted.
7. No commit leaves an edge without both of its ends, and an edge's number never comes to mean another edge.
8. `FULL` changes only how my paths are written. I get the same paths, in the same order and the same pages, with it or without it.
9. Every node and edge in a full path comes with all of its labels and properties.
10. What the server confirmed, it serves after a restart with the same memory limit.
11. My valid transaction is never refused for taking long, and lack of memory never leaves it saved without `OK` or `ERR uncertain`.

## Other rules that a user would notice
- Two matches are the same path when they have the same nodes and edges in the same order. So a path that fits a pattern in several ways is returned once, and a path and its reverse are two paths.
- A path may visit a node twice.
- A pattern sees what had been committed when its cursor was opened, by anyone, and nothing of its own session's open transaction.
- A cursor belongs to one session, and doesn't outlive its connection.
- There's no sign-in, and the server listens only on the loopback address.
- A refused BEGIN, NODE, EDGE, REPLACE or DELETE spoils the open transaction, so that its COMMIT saves nothing. Other refusals don't.
- At COMMIT a transaction's lines take effect in order, each on the latest committed graph as the earlier lines left it. The first to fail gives the reply: `exists` for a repeated key, `missing` for a node or an edge that isn't there, and `attached` for a plain DELETE of a node that still has an edge. Of two sessions that replace the same thing, the later commit wins.
- REPLACE gives a node exactly its new labels and properties, and the node keeps its edges. It gives an edge exactly its new properties, and the edge keeps its number, label and ends.
- `DELETE #key DETACH` removes every edge at the node, in either direction, however many there are. It counts as one line.
- Other commits wait until a large transaction is saved, which can take minutes, but reads don't. Its size is what it adds and removes, and not the length of its lines. It doesn't begin until the server has been up for two seconds.
- A deleted node's key is free again, even in the same transaction, and a new node with that key has nothing of the old one.
- COMMIT ends the transaction, even if it's refused. But a COMMIT or a ROLLBACK that gets `ERR syntax` does nothing, and can be sent again.
- Edges are numbered from 0, in the order of their commits. A number is never given out again, even if its edge was added and deleted in one transaction.
- Loops and parallel edges are allowed, so resending an `uncertain` transaction that has only edges may add them twice.
- An open cursor gives the same paths in the same order whatever is committed, even by its own session or in the middle of a FETCH.
- GET shows the latest committed graph, even of something that a cursor has just returned. A transaction can be open beside cursors, and ending it doesn't close them.
- A full path shows its nodes and edges as they were when its cursor was opened, even if they have since been replaced or deleted, or a key has gone to a new node.
- A full path is one line of any length, and has each node and edge whole every time that it comes. An edge's `from` and `to` are its own, whichever way the path goes along it.
- `FULL` applies to one FETCH, and costs no units of work. It has to be the line's last word, once, with a space before it. Otherwise the FETCH gets `ERR syntax`, and the cursor doesn't move.
- A variable-length hop needs a greatest length. `*` and `*2..` are refused.
- A missing property fails every test, even `!=`. Values of different types are unequal, and never in order. Strings are ordered by their bytes, and `false` is below `true`. There are no fractions.
- Paths come in no promised order, and each reads from the pattern's left to its right.
- A path is returned as soon as it's first found. If it fits with the search's start in several places, finding it again from the others is charged as work.
- An edge that a search remembers as a dead end costs no unit when the search comes back to it.
- `MORE` doesn't promise another path, and may follow an empty page. Finding that nothing is left can take a last unit of work.
- A part's candidates are counted by its key, or else by its rarest label or property. Strings that share their first 256 characters count as equal for this. A hop that may have no edges is never the start.
- "Most selective" doesn't count a node's edges, and of two nodes with as many candidates the first is the start. So `(#hub)-[]->(#leaf)` tries all of the hub's edges, where `(#leaf)<-[]-(#hub)` tries only the leaf's.
- What was deleted or replaced before a cursor was opened, and what's committed afterward, isn't counted as a candidate or charged as work.
- The memory of what a commit removed can be used again once every older cursor has ended, though perhaps not for larger nodes until a restart. With no cursor open, the time of a search or a restart follows the size of the graph, and not the length of its history.
- The saved files are rewritten once the graph has lost over half of its nodes and edges, and over 1,000. Until then, or until they've grown or eight hours have passed, a restart still reads what was deleted or replaced.
- Once the graph and what cursors keep of it take 75% of the memory limit, a transaction that adds data gets `ERR unavailable`. From 78%, so does any that has a NODE, an EDGE or a REPLACE, even one that would free memory.
- If the saved graph and 2 MB come to over 90% of the memory limit, the server doesn't listen. It says what limit it needs, exits with 1 and loses nothing.
- When memory is nearly full, small deletions still work, unless cursors have taken what was left. A commit that needs memory that isn't there gets `ERR unavailable`, or `ERR uncertain` if its save had begun. Lack of memory may also close its connection with no reply, before anything is saved. But a client can't tell that from a crash, after which it may have been saved.
- A FETCH doesn't stop when its client has gone, since a client may close its sending side and still read. One that has nothing to send uses up its allowance.
- New clients aren't made to wait while the server is busy. Long fetches share its one core, and all slow down together.
- Verbs, `DETACH` and `FULL` can be in either case, and everything else is case-sensitive.
- The server closes a connection after a line that's too long or doesn't begin with a verb (an empty one too), after ten idle minutes, if the client pauses in mid-line or reads very slowly, or if the session needs memory when none is left. Its transaction and its cursors go with it.
- After a crash, the server starts on a data file that has been cut short. It takes that for a crash in mid-write, logs a line, and does without the commits that were cut off. After a clean stop, it doesn't start on one.
