# Reviews

## 2027-01-09, of commit efa567c
**No bug found.**

### What I tried, on the built server
- **Streams:** 2,465 streams of random parts of 500 small meshes, with resumes, against a model of my own. They had collapsed elements, extreme ids, groups and coordinates, and box bounds on the anchors. Every count, check, point and number of repeats was right.
- **Files:** one cut at every byte, doubled, inside another's comments, behind a link, piped in, and replaced while in use. Also CRLF, a BOM, tabs, odd numbers and odd names. Each was read rightly or refused.
- **Callers:** 30 at once from four addresses, a resume after `kill -9`, pipelined and half-closed connections, slow readers, bad requests, and crowds under nine memory limits.
- **Size:** 16 million shuffled bricks were loaded, planned and resumed. Meshes of a million loose triangles, a million groups, a point in a million elements, and elements of 100,000 points were streamed in seconds.
- **Not tried:** a file written by Gmsh itself, and the 2-minute and 10-minute timeouts.

### For the owner to decide
None of these breaks a stated rule, but each could hurt a user. The worst come first.

1. **Rounding in the file makes a box drop elements, with no error.** Take the cube in TICKET.md, and send `part box 0 0 0 1 1 1`. With the top at z = 1.0000000000000002, it gets 5 of the 6 faces. With the bottom at z = -1e-16, it gets just 1. The ticket allows no tolerance, and `extent`'s numbers are safe, but a drawing's aren't. README.md warns only about the upper end.
2. **Groups of different dimensions are merged if they share a number.** Gmsh numbers each dimension's groups separately. With `1 1 "cables"` and `2 1 "deck"` in `$PhysicalNames`, and one element of each, `groups` gives `group 1 2 "cables" "deck"`. `part groups 1` takes both, and no list of groups can choose just the deck.
3. **An element in two groups comes twice.** MSH 2.2 needs a line for each group. The lines `1 1 2 1 1 1 2` and `2 1 2 2 1 1 2` are sent as two elements, so a caller that adds up lengths or areas counts that one twice. README.md doesn't warn of it.
4. **One more point of room can give 70 times the repeats.** Take a closed ring of 20,000 by 40 quadrilaterals (820,000 points), listed one whole lap after another. `start 77` has 147 repeats, and `start 78` has 10,231, though the first stream would fit. That's only 1.2% of the points, but NOTES.md's "slightly more" doesn't lead one to expect it.
5. **With barely enough memory to load, the server says that it's listening and never answers.** With a million bricks and `STET_MEMORY=140M`, `info` had no reply in 150 s, though the log says why. At 200M, `start` gets `error busy`.
6. **A few idle callers can shut out the rest.** With a million bricks and `STET_MEMORY=1G`, one address held 41 connections and another got one. Every later caller got `error busy`. README.md says that there's no cap, but not how few connections there can be.
7. **A box that begins just where the mesh ends is empty.** On the cube, `part box 0 0 1 1 1 2` gets `error empty-part`, though the top lies at z = 1. This is the open question in NOTES.md. It's always an error, and never a short answer.
8. **Types above 19 aren't checked.** A type 21 triangle with 2 of its 10 nodes is loaded and sent, as README.md says.

### What's called proved
In a scratch copy, I made two slips, and `stet prove` still passed all 288 claims. The tests caught each one. README.md now says that these two jobs are only tested.
- `Choice.takes` took the groups that *weren't* listed. The claims about a part's elements use that same function as their rule.
- `handle_connection` went back to the whole mesh before every request. The claims cover one request at a time.
