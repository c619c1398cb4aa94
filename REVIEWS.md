# Reviews

## 2027-01-09, of commit efa567c
**No bug found.**

### What I tried, on the built server
- **Streams:** 2,465 streams of random parts of 500 small meshes, with resumes, against a model of my own. They had collapsed elements, extreme ids, groups and coordinates, and box bounds on the anchors. Every count, check, point and number of repeats was right.
- **Files:** one cut at every byte, doubled, inside another's comments, behind a link, piped in, and replaced while in use. Also CRLF, a BOM, tabs, odd numbers and odd names. Each was read rightly or refused.
- **Callers:** 30 at once from four addresses, a resume after `kill -9`, pipelined and half-closed connections, slow readers, bad requests, and crowds under nine memory limits.
- **Size:** 16 million shuffled bricks were loaded, planned and resumed. Meshes of a million loose triangles, a million groups, a point in a million elements, and elements of 100,000 points were streamed in seconds.
- **Not tried:** a file written by Gmsh itself, and the 2-minute and 10-minute timeouts.

### For the owner to decide
None of these breaks a stated rule, but each could hurt a user. The worst come first.

1. **Rounding in the file makes a box drop elements, with no error.** Take the cube in TICKET.md, and send `part box 0 0 0 1 1 1`. With the top at z = 1.0000000000000002, it gets 5 of the 6 faces. With the bottom at z = -1e-16, it gets just 1. The ticket allows no tolerance, and `extent`'s numbers are safe, but a drawing's aren't. README.md warns only about the upper end.
2. **Groups of different dimensions are merged if they share a number.** Gmsh numbers each dimension's groups separately. With `1 1 "cables"` and `2 1 "deck"` in `$PhysicalNames`, and one element of each, `groups` gives `group 1 2 "cables" "deck"`. `part groups 1` takes both, and no list of groups can choose just the deck.
3. **An element in two groups comes twice.** MSH 2.2 needs a line for each group. The lines `1 1 2 1 1 1 2` and `2 1 2 2 1 1 2` are sent as two elements, so a caller that adds up lengths or areas counts that one twice. README.md doesn't warn of it.
4. **One more point of room can give 70 times the repeats.** Take a closed ring of 20,000 by 40 quadrilaterals (820,000 points), listed one whole lap after another. `start 77` has 147 repeats, and `start 78` has 10,231, though the first stream would fit. That's only 1.2% of the points, but NOTES.md's "slightly more" doesn't lead one to expect it.
5. **With barely enough memory to load, the server says that it's listening and never answers.** With a million bricks and `STET_MEMORY=140M`, `info` had no reply in 150 s, though the log says why. At 200M, `start` gets `error busy`.
6. **A few idle callers can shut out the rest.** With a million bricks and `STET_MEMORY=1G`, one address held 41 connections and another got one. Every later caller got `error busy`. README.md says that there's no cap, but not how few connections there can be.
7. **A box that begins just where the mesh ends is empty.** On the cube, `part box 0 0 1 1 1 2` gets `error empty-part`, though the top lies at z = 1. This is the open question in NOTES.md. It's always an error, and never a short answer.
8. **Types above 19 aren't checked.** A type 21 triangle with 2 of its 10 nodes is loaded and sent, as README.md says.

### What's called proved
In a scratch copy, I made two slips, and `stet prove` still passed all 288 claims. The tests caught each one. README.md now says that these two jobs are only tested.
- `Choice.takes` took the groups that *weren't* listed. The claims about a part's elements use that same function as their rule.
- `handle_connection` went back to the whole mesh before every request. The claims cover one request at a time.

## 2027-01-09, of commit f808b79
**No bug found.** I looked where the review above didn't.

### What I tried, on the built server
- **Timeouts, in real time:** a half-sent request was dropped at 30 s, and a silent caller at 10 minutes. Callers that paused, or read nothing, for just under that went on. Of 40 plans that one address asked for at once, 14 were made, and 26 got `error busy` at 2 minutes. Another address was served meanwhile.
- **Long work:** a plan for 9.6 of 10 million bricks took 88 s, and was resumed. SIGTERM during three plans gave each caller `error busy` and cut off a reader, and the server exited with 0 in under 4 s.
- **Bridges:** 64 streams of a girder with shells, bulkheads, brick pontoons and cables (24,000 elements), with resumes. The checks, held points and repeats matched a model of my own. Each part's stream matched that of a file with only its elements, served on one core.
- **Wear:** four callers planned and resumed random parts for 100 s under each of three memory limits. The three streams beside them were never cut, and the server could do as much afterward as before. 2,100 resets in the middle of a reply leaked no memory or sockets.
- **Requests:** a million pipelined requests held another caller up for about 10 ms at most. An error behind a long reply arrived even with 100,000 requests sent after it. A request without its LF wasn't run.
- **Files:** 36 that I wrote by hand, with partition and ghost tags, `$Periodic`, `$NodeData`, `$ParametricNodes`, repeated sections, other versions and Fortran's numbers. Each was read as NOTES.md says, or refused with its line, except in item 4 below.
- **Not tried:** a file written by Gmsh itself, which wasn't at hand. I didn't go through what README.md calls proved again.

### For the owner to decide
These add to the list above. None breaks a stated rule, and the worst come first.

1. **If the mesh changes between two boxes, an element can be missed with no error.** Take nodes 1 to 5 at x = 0 to 4, joined by lines 1 to 4. `part box 0 0 0 2 1 1` streams lines 1 and 2. Restart with node 3 at x = 1.9, and `part box 2 0 0 4 1 1` streams just line 4, so line 3 never comes. `info`, `groups` and `extent` give the same replies for both files. Only a `resume` of the earlier stream would show the change, and README.md doesn't suggest that to a caller that works box by box.
2. **Cables can make a bridge need a hundred times the room to avoid repeats.** Take a box girder of shells, 3,000 long and 48 around, with a bulkhead at every tenth station (161,000 points). It has no repeats at limit 150. Add 1,200 cables, each one line from the top of a single pylon to a deck edge, at every fifth station. With the elements listed by group, there are 15,178 repeats at limit 150, 13,999 at 1,000, 5,065 at 10,000, and none at 20,000. With the same lines sorted along the bridge, limit 150 has none. README.md allows that a third order might do better, but doesn't say that sorting the file is the cure.
3. **A slow caller is disconnected even though it keeps reading.** On a million bricks, I sent `start 500` and `next 0 1000000`, and read one batch every 30 s. The connection was reset after 28 batches. At one batch every 5 s, it lasted the 15 minutes that I kept that up, and finished. NOTES.md names only a caller that "reads nothing" for 10 minutes, but the listener sees progress only in steps of up to 360 KB. The caller can resume, or ask for fewer elements at a time.
4. **A missing `$EndPhysicalNames` can hide elements.** After a whole mesh, put a `$PhysicalNames` section without its end, a second `$Elements` section, and then a complete `$PhysicalNames` section. The file loads without the second section's elements, and with no error. This follows from the rule that other lines among the names are skipped, and it takes an oddly joined file.
