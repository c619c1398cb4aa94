# Notes

## Rules that must always hold
1. I get each element of my part exactly once, and no other, however often I'm interrupted and whatever other callers choose. Rules 2 to 8 hold within a part, as if the file had only its element lines.
2. When I get an element, I'm holding all of its points.
3. I never have to hold more points than I declared, even if I keep a whole batch until I've checked it.
4. If my limit is too small for some element, I'm told at the start, and any other limit is accepted.
5. A point comes just before I need it, and I'm told to forget it right after I've used it. It comes again only if I had no room to keep it. At any limit, I never get more repeats than my file's own order would need.
6. When I resume, I get back exactly the points that I was holding. If the mesh has changed, I'm refused. `fingerprint` changes just when that would happen, and is otherwise the same across restarts and machines.
7. I can tell a damaged or unfinished batch from a good one before I use it.
8. I never get an element of types 1 to 19 with the wrong number of points.
9. Boxes that divide the mesh without overlapping give each element to exactly one of them, unless one gets `error near-end`. A box never leaves out an element, unwarned, because a bound just misses the mesh's end.
10. The box that `extent` gives never gets `error near-end`, and has every element if my mesh has thickness along all three axes.
11. If a section's own opening line comes again before its end line, the server names that line and doesn't start.
12. With too little memory to answer callers, the server says so and exits with 1, without printing `listening`. It starts just if the mesh and 320 KB more fit in 15/16 of the memory limit, and README.md says what can still go wrong within 1 MB of that.
13. If I read each reply and send my next request within 10 minutes of my last request, I'm never dropped as slow. A request that I've begun still has to arrive in 30 s.

## Other rules
The file:
- A mesh may have 4 billion points and 4 billion corners, and a line of its file may have 1 MiB, with its line ending. The file may begin with a UTF-8 byte order mark.
- Sections other than nodes, elements and names are skipped, along with any other section's lines inside them.
- An element needs at least one node, even if its type isn't checked. Its group is its first tag, or 0, and its other tags are dropped.
- A line of `$PhysicalNames` gives a name if it has two whole numbers, and the rest begins and ends with a quote. All that's between those two quotes is the name, even if it's empty, isn't UTF-8 or has more quotes. A name that's given twice is listed twice.
- A point that no element uses is never sent, but `info` counts it.
- A change to any node or element changes the fingerprint, even to a node that no element uses, to the order of their lines, or from 0 to -0. Names, dropped tags and skipped sections don't.

Numbers:
- A limit or a count over 2^56 counts as 2^56, so a caller with no limit can send any huge one.
- A group's number in a request is digits, after an optional `-`, and may be any that a file can have. One that doesn't fit 64 bits counts as 2^64 or -2^64, so it matches nothing by itself, but can end a range.
- Coordinates are 64-bit floats, sent in a short form that reads back to the same number, and may have an exponent. -0 is sent as 0, and equals 0 in a box.
- Whether a bound just misses is worked out in those floats, so rounding decides a miss of almost exactly a billionth. A box that runs backward isn't a bad request, and can get `error near-end`.

Waiting:
- Three plans are made or parts chosen at a time, and the latest eight plans are kept, whichever parts they're of. One address can have only two of the three turns, and what it has queued doesn't keep another address from the third. Resumes are rebuilt one to a core.
- `extent`, `fingerprint` and `part all` need no turn, and nor does finding `error no-group`. Finding `error near-end` takes the part's turn.
- A caller that waits 2 minutes in all for one request's turns gets `error busy`. So does a new one when the server has no room for more connections, or they're arriving too fast. A caller that hangs up keeps its place in line.
- If memory runs out while a part is chosen, a plan is made or a resume is rebuilt, the kept plans are dropped and it's tried once more. If that fails too, the caller gets `error busy`, and the log says why.
- The server gives up on a caller after 10 minutes in which it sees no request and no reading. It sees reading only in steps of up to about 360 KB.
- On SIGTERM, a reply that's under way has about 3 s to finish, and is then cut off. A caller that's still waiting for its part or its stream then gets `error busy`.
