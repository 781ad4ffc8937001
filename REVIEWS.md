# Reviews
Each review is as it was written. Five of their bugs have since been mended: the slow two-hop search, the two refused deletions, the silent restart and the deletion that was saved with no reply. The owner has accepted the rest, and README.md gives the limits that hold today.

## 2027-01-07, a third review, at 3d6534f
Two more bugs, both near the memory limit. No path was wrong, and no confirmed commit was lost. The code hasn't changed since the reviews below, so their bugs and questions are still open.

### Bugs
**1. After a clean restart on data that it confirmed, the server says that it's listening and answers nobody.**

With `STET_MEMORY=256M` and no cursor, commit these, 100 to a transaction:

    NODE (#s0)                          up to #s189999
    EDGE (#s0)-[:R]->(#s1)              from each to the next, and from the last to #s0
    NODE (#n0 {t: "000…"})              up to #n168999, each with 250 zeros
    REPLACE (#n0 {t: "9f3…"})           each of those, with 250 random hex digits

Every COMMIT gets `OK`, and `GET #n0` works. Stop the server with SIGTERM, start it with the same limit, and send `GET #n0`.

- **Right:** the node, as before the restart. README.md says that a confirmed transaction survives, and NOTES.md that "when memory is nearly full, small deletions still work". A REPLACE that didn't fit could have been refused, as a NODE is.
- **Seen:** in all four tries it prints `listening on …`, and a client connects, but gets no reply in 15 s and isn't closed. On a similar graph a client waited eight minutes. The process keeps running, and logs "task stopped: Memory". Another restart does the same, and no command can be sent to make room.
- With `STET_MEMORY=300M` it answers, and the node is there. The margin is narrow: with 2,000 fewer REPLACEs, GET worked in both tries, though in one a single DELETE was reset.

**2. A deletion whose connection is closed for lack of memory can be saved all the same.**

With `STET_MEMORY=128M`, commit `#n0` to `#n99999`, 500 to a transaction, as in `NODE (#n0:A {a: 140891, b: 596853, t: "xxx…"})`. `a` and `b` are random numbers below a million, and `t` has 250 x's. Then delete them in a random order, 500 to a transaction. Before the first transaction and every second one after it, have another session send `MATCH ()` and keep the cursor.

- **Right:** `OK`, or `ERR uncertain`, or else the nodes are still there. NOTES.md says that a large deletion "may need memory that isn't there, which closes its connection and saves nothing".
- **Seen:** in all six tries, the twelfth COMMIT's connection is reset with no reply, and all 500 of its nodes are gone, after a restart too. The next five COMMITs are reset in just the same way, and save nothing.

### For the owner to decide
- **Should one session's idle cursors be able to shut out readers too?** The second review asks this of writers. On bug 2's graph, delete 10 nodes to a transaction, and open a cursor before every hundredth. After about 6,150 nodes, with seven cursors open, the writer is reset. In four of six tries a new client's `GET 0` then got no reply in 8 s, and in one it was reset. The server answered again once the cursors' session had left.
- **Is one connection for each 8 MB of the memory limit enough?** With `STET_MEMORY=256M` and an empty graph, the 33rd client gets `ERR unavailable the server is full`, while the server holds 5 MB. With 1 GB it's the 129th. Neither README.md nor NOTES.md gives a limit on connections.

### Tried, and found right
- Sixteen sessions racing to move one token, by DELETE or DETACH, with 30,000 commits accepted and 230,000 refused. Each move had one winner, every cursor saw one token, and a GET agreed with each COMMIT's reply.
- Data from the release before REPLACE and DELETE, built from its commit, opened by each release in turn after kills and stops.
- SIGTERM, SIGINT and SIGHUP at 22 moments of a DETACH of 300,000 edges, with three commits behind it. Each `OK` was saved, and no `ERR unavailable` was.
- Over two million nodes and as many edges passing through a graph of 10,000 nodes. Memory, files and search times stayed level.
- Restarting after filling memory by adding alone, with 19 shapes of data, and deleting a node with thousands of properties from a full server.
- MATCH on a million nodes with the most tests and hops allowed, 10,000 edges between the widest nodes, large commits beside 50 long fetches, and 100 commits of 140,000 properties at once.
- The longest names with the longest indexed strings, and a data folder that has other files in it, is inside another, or is a file.

## 2027-01-06, a second review, at e4f7292
Three more bugs, all in large deletions. No path was wrong, and no confirmed commit was lost. The code hasn't changed since the review below, so its bugs and questions are still open.

### Bugs
The first two use this graph. Commit `#hub` and `#n0` to `#n999`, and then `EDGE (#n0)-[:R]->(#hub)` and so on, as many times for each node, 10,000 to a transaction.

**1. A large DETACH just after a restart is refused, after minutes, though nobody else is committing.**

With two or three million edges, restart the server, and at once send `BEGIN`, `DELETE #hub DETACH` and `COMMIT`.

- **Right:** `OK`. README.md says that a DETACH "has no limit on its edges", and NOTES.md that it removes them "however many there are". Memory (`STET_MEMORY=8G`) and disk had room.
- **Seen:** `ERR unavailable` in all four tries: after 155 s with two million edges, and after 302 to 340 s with three million, once with no other session connected. The log says that "other writers that were waiting went first".
- With three million it was accepted when sent a second time, when sent 90 s after the restart, and with no restart. That took 330 to 340 s, where deleting the same edges by number, 10,000 to a transaction, takes 41 s in all. The machine was running other trials too.

**2. A DETACH needs over three times the memory that README.md says, and fails where there should be room.**

With a million edges, restart with `STET_MEMORY=1G`. The server holds 247 MB. Commit `DELETE #hub DETACH`.

- **Right:** `OK`. README.md says that a million edges take "about as much memory again as they hold", which comes to half of this limit. NOTES.md allows a large deletion to fail only "when memory is nearly full".
- **Seen:** the connection is reset after 15 s, with no reply, and the hub is still there. Limits of 512, 640 and 768 MB fail too. With 1.5 GB it's accepted, and the server peaks at 1,090 MB. With three million edges it goes from 718 MB to 3,200 MB.

**3. After nine tenths of the graph is deleted, its memory can't be used for larger nodes until a restart.**

With `STET_MEMORY=256M`, commit `NODE (#n0)` to `NODE (#n799999)`. Delete those whose number isn't a multiple of ten, 1,000 to a transaction. Then add nodes such as `NODE (#d0 {text: "…"})`, with 1,000 bytes of text, 100 to a transaction, until one is refused. Open no cursor.

- **Right:** about 129,000 fit. NOTES.md says that "the memory of what a commit removed can be used again", and that memory follows "the size of the graph, and not the length of its history".
- **Seen:** the deletions take the server only from 193 MB to 179 MB. After 24,400 new nodes, COMMIT gets `ERR unavailable`, and the log says "memory is full". A minute later just 100 more fit. After a restart the same graph takes 59 MB, and the count goes on to 128,900.
- Deleting nine tenths of a graph's edges at random does the same. New nodes of the same size as the deleted ones do fit.

### For the owner to decide
- **Should a slow client lose its cursors in less than ten minutes?** NOTES.md lists why a connection is closed, and leaves out two reasons. One client read a page of 10,000 full paths, of 1 KB each, at a steady one a second. It was reset after 150 of them, though at two a second it wasn't. Another paused for 35 s in the middle of a line, and was closed with no reply.
- **Should one session's idle cursor be able to cut off the writers?** README.md and NOTES.md allow it. With a limit of 256 MB, 90,000 nodes of 1 KB and one cursor open, another session replaced those nodes with smaller ones, 100 to a transaction. Its connection was reset with no reply, and so were its next two. The cursor's own session went on.

### Tried, and found right
- 600 patterns and 2.5 million full paths against a model, on graphs of tens of thousands of nodes and edges. They grew and lost 30 to 100% of their nodes under open cursors, with transactions that failed at their last line, and 20 restarts. Scans of nodes used just the units that NOTES.md says.
- Every Unicode character in a string, raw and escaped, saved, searched for and shown after a kill. Strings that look like patterns, surrogates or HTTP. Transactions at and just over both limits.
- A hundred sessions that each commit 10,000 lines at once, commits beside 100 long fetches, 10,000 DETACHes in one transaction, and reads during a large DETACH or another session's flood of requests.
- 76 rounds of filling memory, restarting and deleting, a write that fails at a limit on file size that's then lifted, a kill during a rewrite of the files, and the ten idle minutes.

## 2027-01-06, at 409a1f8
Two bugs, both at large sizes. No path, snapshot or full path was ever wrong.

### Bugs
**1. A two-hop pattern takes over three minutes, where the same pattern from right to left takes 0.1 s.**

Commit a company with 20,000 staff, of whom two are bosses, and 5,000 products:

    NODE (#acme)
    NODE (#e0:Person)                   up to #e19999, with #e7 and #e8 as :Person:Boss
    EDGE (#e0)-[:WORKS_AT]->(#acme)     one for each of them
    NODE (#p0:Product)                  up to #p4999
    EDGE (#acme)-[:SELLS]->(#p0)        one for each of them

Then fetch each of these to its end, with `FETCH n 10000 100000`. They give the same 10,000 paths, reversed.

| Pattern | Units | Time |
|-|-|-|
| `(:Product)<-[:SELLS]-(#acme)<-[:WORKS_AT]-(:Boss)` | 30,003 | 0.11 s |
| `(:Boss)-[:WORKS_AT]->(#acme)-[:SELLS]->(:Product)` | 100,005,010 | 191 s |

- **Right:** the second takes a second or so too. SPEC.md says that the server "explores only enough to fill each page". README.md allows for dead ends, but this graph has only 25,000 edges, and fewer than 20,000 of them lead nowhere.
- **Seen:** 4,000 units for each edge in the graph. With the default limits, the first pattern fills each page with about 100 units, and the second goes `MORE 2 10000`, `MORE 0 10000`, `MORE 2 10000`, and so on.

**2. A valid transaction of plain DELETEs is refused, after minutes, when another session is committing.**

Commit `NODE (#w)`, and nodes `#n0` to `#n9999`, each with the label `Item` and 768 integer properties, `p0` to `p767`, drawn at random below a million. Have one session commit `REPLACE (#w {n: …})` every 20 ms. In another, send `BEGIN`, the 10,000 lines `DELETE #n0` to `DELETE #n9999`, and `COMMIT`.

- **Right:** `OK`. The transaction is within the limits (10,000 lines, about 130 KB), no line fails, and memory and disk had room. README.md says that a valid transaction is accepted, and a DETACH of a million edges is, beside the same writer.
- **Seen:** `ERR unavailable` after 226 s, and again after 242 s on a second try. The log says "it took too long, so it wasn't saved". Each time, one of the other session's commits waited 120 s. With no other writer, the same transaction got `OK`, after 257 s.
- With fewer properties it's accepted, but every other commit waits for it: 4 s with 30 properties, 39 s with 200, and 90 s with 400. README.md warns of such a wait only for DETACH. These times are from a machine that was running other trials too.

### For the owner to decide
- **Should the server start on a data file that has lost confirmed commits?** NOTES.md says that it does. After 100 confirmed edges and a `kill -9`, I cut the log to half of its contents. The server started with 31 edges and logged a line about 29 bytes. Clients are told nothing, and the next edge got the number 31, which had meant another edge (rules 6 and 7). After a clean stop the same cut keeps it from starting, which NOTES.md doesn't say.
- **Is it acceptable that a commit can be confirmed just after the data folder is swapped?** I moved the folder away under a running server and put a copy in its place. The next one or two commits got `OK`, and later ones `ERR unavailable`. After a restart the confirmed ones were missing, since they had gone to the moved folder.
- **Should "most selective" count a node's edges?** NOTES.md says that it doesn't, and README.md that nothing limits dead ends. Take 20 nodes with an edge between each pair, and `#lone` with none. `(#lone)-[*1..8]-(#n0)` is done in 2 units. `(#n0)-[*1..8]-(#lone)` still said `MORE 0 100000` after a minute and 22 million units.
- **Should a DETACH be able to hold up all commits for minutes?** README.md gives 30 s for a million edges. With one property on each edge, on a busy machine, it took 50 to 70 s. A commit behind two such DETACHes waits for both.

### Tried, and found right
- About 290,000 random patterns against a model of my own, through the built server, with eight cursors open during random commits, mixed page sizes and `FULL`, and about 240 restarts. The values included NULs, the extreme integers, and strings that differ only around their 256th character.
- Odd numbers, escapes and spacing, CRLF, bad UTF-8, lines at and over 64 KiB, a last line with no newline, and an unknown verb inside a transaction.
- Nodes with 17,000 labels or 11,000 properties, a full path of 13 MB, a client that stops reading, and a pattern of 100 optional hops.
- Twenty kills and stops under six writers, a second server on the same folder, a folder reached through a link, and a log that's empty, missing or has a flipped bit.
- Several large DETACHes at once beside other writers, and filling a 200 MB memory limit, restarting, and deleting in small steps.
