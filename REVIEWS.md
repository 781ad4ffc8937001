# Reviews

## 2027-01-06, at 409a1f8
Two bugs, both at large sizes. No path, snapshot or full path was ever wrong.

### Bugs
**1. A two-hop pattern takes over three minutes, where the same pattern from right to left takes 0.1 s.**

Commit a company with 20,000 staff, of whom two are bosses, and 5,000 products:

    NODE (#acme)
    NODE (#e0:Person)                   up to #e19999, with #e7 and #e8 as :Person:Boss
    EDGE (#e0)-[:WORKS_AT]->(#acme)     one for each of them
    NODE (#p0:Product)                  up to #p4999
    EDGE (#acme)-[:SELLS]->(#p0)        one for each of them

Then fetch each of these to its end, with `FETCH n 10000 100000`. They give the same 10,000 paths, reversed.

| Pattern | Units | Time |
|-|-|-|
| `(:Product)<-[:SELLS]-(#acme)<-[:WORKS_AT]-(:Boss)` | 30,003 | 0.11 s |
| `(:Boss)-[:WORKS_AT]->(#acme)-[:SELLS]->(:Product)` | 100,005,010 | 191 s |

- **Right:** the second takes a second or so too. SPEC.md says that the server "explores only enough to fill each page". README.md allows for dead ends, but this graph has only 25,000 edges, and fewer than 20,000 of them lead nowhere.
- **Seen:** 4,000 units for each edge in the graph. With the default limits, the first pattern fills each page with about 100 units, and the second goes `MORE 2 10000`, `MORE 0 10000`, `MORE 2 10000`, and so on.

**2. A valid transaction of plain DELETEs is refused, after minutes, when another session is committing.**

Commit `NODE (#w)`, and nodes `#n0` to `#n9999`, each with the label `Item` and 768 integer properties, `p0` to `p767`, drawn at random below a million. Have one session commit `REPLACE (#w {n: …})` every 20 ms. In another, send `BEGIN`, the 10,000 lines `DELETE #n0` to `DELETE #n9999`, and `COMMIT`.

- **Right:** `OK`. The transaction is within the limits (10,000 lines, about 130 KB), no line fails, and memory and disk had room. README.md says that a valid transaction is accepted, and a DETACH of a million edges is, beside the same writer.
- **Seen:** `ERR unavailable` after 226 s, and again after 242 s on a second try. The log says "it took too long, so it wasn't saved". Each time, one of the other session's commits waited 120 s. With no other writer, the same transaction got `OK`, after 257 s.
- With fewer properties it's accepted, but every other commit waits for it: 4 s with 30 properties, 39 s with 200, and 90 s with 400. README.md warns of such a wait only for DETACH. These times are from a machine that was running other trials too.

### For the owner to decide
- **Should the server start on a data file that has lost confirmed commits?** NOTES.md says that it does. After 100 confirmed edges and a `kill -9`, I cut the log to half of its contents. The server started with 31 edges and logged a line about 29 bytes. Clients are told nothing, and the next edge got the number 31, which had meant another edge (rules 6 and 7). After a clean stop the same cut keeps it from starting, which NOTES.md doesn't say.
- **Is it acceptable that a commit can be confirmed just after the data folder is swapped?** I moved the folder away under a running server and put a copy in its place. The next one or two commits got `OK`, and later ones `ERR unavailable`. After a restart the confirmed ones were missing, since they had gone to the moved folder.
- **Should "most selective" count a node's edges?** NOTES.md says that it doesn't, and README.md that nothing limits dead ends. Take 20 nodes with an edge between each pair, and `#lone` with none. `(#lone)-[*1..8]-(#n0)` is done in 2 units. `(#n0)-[*1..8]-(#lone)` still said `MORE 0 100000` after a minute and 22 million units.
- **Should a DETACH be able to hold up all commits for minutes?** README.md gives 30 s for a million edges. With one property on each edge, on a busy machine, it took 50 to 70 s. A commit behind two such DETACHes waits for both.

### Tried, and found right
- About 290,000 random patterns against a model of my own, through the built server, with eight cursors open during random commits, mixed page sizes and `FULL`, and about 240 restarts. The values included NULs, the extreme integers, and strings that differ only around their 256th character.
- Odd numbers, escapes and spacing, CRLF, bad UTF-8, lines at and over 64 KiB, a last line with no newline, and an unknown verb inside a transaction.
- Nodes with 17,000 labels or 11,000 properties, a full path of 13 MB, a client that stops reading, and a pattern of 100 optional hops.
- Twenty kills and stops under six writers, a second server on the same folder, a folder reached through a link, and a log that's empty, missing or has a flipped bit.
- Several large DETACHes at once beside other writers, and filling a 200 MB memory limit, restarting, and deleting in small steps.
