# A mesh through small memory

Engineers describe a structure, such as a floating bridge, as a *mesh*: millions of small elements that share corner points. That can be more than a checking tool can hold. This TCP server streams the mesh to such a tool, which is called the *caller*.

The caller says how many points it can keep, which is its *limit*, and may choose just a part of the mesh. The server sends each point just before it's needed, and says when to forget it. A point comes again, as a *repeat*, only if there was no room to keep it. After an interruption, the server sends the points that were in memory and goes on.

It's proved that a stream has each element once, with all of its points, and stays within the caller's limit. Reading the file, the text that's sent, and getting the same stream after a restart are only tested. [What's proved and what's tested](#whats-proved-and-whats-tested) has the whole list.

## Try it
You need two terminals. In the first, build the server from the project's folder, and start it on a deck of four elements.

    stet build
    tmp/main --listen 127.0.0.1:7400 --mesh examples/deck.msh

It prints `listening on 127.0.0.1:7400`, and runs until you press Ctrl-C.

In the second terminal, run this in bash. It starts a stream with room for five points, asks for one element, and hangs up.

    exec 3<> /dev/tcp/127.0.0.1/7400
    printf 'start 5\nnext 0 1\n' >&3
    head -n 10 <&3
    exec 3>&-

The reply gives the stream's ID, and says that it has 4 elements and no repeats. Element 101 then comes with its four points, of which the caller can forget point 1. Each `check` is a checksum of the lines before it.

    stream cd0eb120fe1bbca1 4 0
    check 22431658
    batch 0 1
    point 1 0 0 0
    point 2 2.5 0 0
    point 5 2.5 2 0.1
    point 4 0 2 0.1
    element 101 3 1 1 2 5 4
    release 1
    check 271fda51

Now resume on a new connection, with the same limit, the ID, and the count of elements that you've used. This works even if you restart the server first. Then ask for up to 100 more elements, and ask again to see that none are left.

    exec 3<> /dev/tcp/127.0.0.1/7400
    printf 'resume 5 cd0eb120fe1bbca1 1\nnext 1 100\nnext 4 1\n' >&3
    sed '/^done/q' <&3
    exec 3>&-

The server sends the three points that you were holding, and then the rest of the stream.

    stream cd0eb120fe1bbca1 4 0
    point 4 0 2 0.1
    point 2 2.5 0 0
    point 5 2.5 2 0.1
    check 12f279c1
    batch 1 2
    point 8 2.5 4 0
    point 7 0 4 0
    element 103 3 1 4 5 8 7
    release 4
    release 7
    check 3bba53b7
    batch 2 3
    point 6 5 2 0.1
    point 9 5 4 0
    element 104 3 1 5 6 9 8
    release 9
    release 8
    check 315535ca
    batch 3 4
    point 3 5 0 0
    element 102 3 1 2 3 6 5
    release 2
    release 3
    release 6
    release 5
    check f5b3659a
    done 4

## Serving your own mesh
Give `--mesh` one file in Gmsh's MSH 2.2 text format, which `gmsh -format msh22` writes. Gmsh calls a point a *node*. The server reads the file once, as it starts. It exits with 2 if an option is wrong or missing, and with 1 if it can't start for another reason.

- **Each element line is one element.** One that's listed once for each of its groups comes once for each. So a caller that adds up areas should choose groups that don't overlap.
- **A group is its number, whatever its dimension.** If cables and a deck are both numbered 1, they're one group with two names, and no list of groups can choose between them.

The server won't start on a file that breaks the format, is cut short, uses an id twice or names a node that wasn't listed above. It names the first bad line. These two faults are refused in the same way:
- An element of Gmsh's types 1 to 19 has the wrong number of nodes. The message gives the type, the number needed and the number listed. Nodes are counted as they're listed, so a collapsed element may name one twice. Any other type passes through unchecked.
- A section's own opening line comes again before its end line, as can happen in files that were joined. That includes `$PhysicalNames`, and sections that the server skips, such as `$NodeData`.

**Keep the server on a trusted network.** There's no sign-in or encryption, so anyone who can reach the port can read the mesh. There may be room for few connections: about 40, for a million bricks with `STET_MEMORY=1G`. There's no cap for each address, so one can take nearly all of them.

The server's memory limit is the machine's or the container's, unless STET_MEMORY sets one. Leave a third of that spare, or streams can't be started. If the mesh leaves too little even to answer callers, which is about a sixteenth, the server says so and exits with 1, without printing `listening`. Within about 1 MB of the least memory that it accepts, callers may be reset or get no reply.

## The protocol
Requests and replies are lines of words, each ended by LF. A request may have 256 bytes, and may end with CR and LF. One with no LF is never answered.

| Request | Reply |
|-|-|
| `info` | `mesh POINTS ELEMENTS SMALLEST-LIMIT` |
| `groups` | A line `group NUMBER ELEMENTS "NAME"…` for each group that has elements, lowest first, then `check`. The names are those in the file's `$PhysicalNames`, byte for byte |
| `extent` | `extent X0 Y0 Z0 X1 Y1 Z1`, the least and the greatest x, y and z of the points that elements use, written as in `point` lines |
| `fingerprint` | `fingerprint HEX`, with 16 lowercase hex digits. It's the same across restarts and machines, and changes just when a change to the mesh would refuse a resume |
| `part …` | `part POINTS ELEMENTS SMALLEST-LIMIT`, for the chosen elements and the points that they use. See Parts |
| `start LIMIT` | `stream ID ELEMENTS REPEATS`, then `check`. REPEATS is how many extra times points will be sent, in all. Any earlier stream on the connection ends |
| `next CONFIRMED COUNT` | Batches with the next COUNT elements, or all that are left. If none are left, `done ELEMENTS`. COUNT has to be at least 1 |
| `resume LIMIT ID CONFIRMED` | Forget all points first, and give the limit that the stream began with. The ID may be in uppercase. The reply is the `stream` line, a `point` for each one to hold, then `check` |

CONFIRMED is how many elements the caller has checked and used. In `next`, it has to be all that were sent. In `resume`, it can be any number up to ELEMENTS. The caller has to remember it, since the server saves nothing.

| A line of a batch | Meaning |
|-|-|
| `batch FIRST END` | The batch begins. FIRST elements came before it, and END will have come after it |
| `point ID X Y Z` | Hold this point |
| `element ID TYPE GROUP POINT-ID…` | Use this element. The ids, Gmsh's type and the physical group are the file's |
| `release ID` | Forget this point |
| `check CRC` | The batch ends. This is zlib's CRC-32 of the reply's lines since the previous `check`, with their LFs, in 8 hex digits |

A batch has at most 256 elements, and as few as one when memory is tight. The points already held and all of the batch's points fit the limit together. So a caller can do this:
1. Read a batch to its end, and compare its check.
2. Use it, and save the results together with the stream's ID and the batch's END.
3. If a check is wrong or missing, or either side stops, connect again and resume from what was saved.

A caller that reads each reply and sends its next request within 10 minutes of its last request is never dropped as slow. So a slow tool should choose a COUNT that it can read and use in under 10 minutes. At 2 s for each element, 256 would do. A caller that takes longer may be disconnected even while it's still reading, and then has to resume. Send each request in one piece, since it has 30 s to arrive.

The server closes the connection after an error.

| Error | Meaning |
|-|-|
| `error no-group ITEM` | This item of a `part`'s LIST is the first that matches no element in the whole mesh |
| `error near-end` | A bound of the box just misses the mesh's end, and that would leave out an element. Use `extent`'s numbers. See Parts |
| `error empty-part` | The groups and the box choose nothing, or `extent` was asked of a mesh with no elements |
| `error limit-too-small SMALLEST` | Some element of the part has more different points than the limit |
| `error wrong-stream` | The mesh, the part, the limit or the server's way of ordering has changed. Start over |
| `error wrong-count SENT` | `next` didn't confirm just what was sent. Resume |
| `error past-end ELEMENTS` | `resume` confirmed more elements than there are |
| `error no-stream` | `next` came with no `start` or `resume` since connecting, or since the latest `part` |
| `error bad-request` | The line isn't a request |
| `error busy` | The server has no time or no memory for this now. Try again later |

## Parts
`part` chooses the elements that later `start` and `resume` requests on the connection cover. It replaces any earlier choice, and ends any stream. A connection begins with the whole mesh, and `info`, `groups`, `extent` and `fingerprint` always describe that, and leave the part and the stream alone.

| Request | Elements |
|-|-|
| `part all` | The whole mesh, even an empty one |
| `part groups LIST` | Those in any listed group |
| `part box X0 Y0 Z0 X1 Y1 Z1` | Those whose anchor is in the box |
| `part groups LIST box X0 Y0 Z0 X1 Y1 Z1` | Those that meet both |

LIST has numbers and inclusive ranges, joined by commas, as in `3,100..129`. They may be negative, overlap or come in any order, but a range can't run backward.

An element's anchor is the least x, the least y and the least z of its points, each taken separately. It's in the box if X0 ≤ x < X1, and likewise for y and z. So boxes that touch share no element. A chosen element comes whole, even with points outside the box.

Where the mesh ends, the face goes to the box that ends there. If X1 is exactly the greatest x that `extent` gives, anchors at X1 are in the box too, and a box whose X0 is that value is empty. Each axis is judged by itself, with no tolerance, and by the whole mesh's extent even if groups are listed. So the mesh's true dimensions need no padding, and the box that `extent` gives has every element. Copy its numbers in full, since a bound that's rounded inward can leave out what lies at the end.

That doesn't apply on an axis along which the mesh has no thickness, such as z for a flat plate. There the upper bound has to be past the mesh, as in `part box 0 0 0 4 4 1` for a plate at z = 0. A box whose lower bound is at or above its upper one never takes anything.

Rounding can put a mesh's end at -1e-16 where the drawing says 0. A lower bound *just misses* if it's above the extent's least value on its axis, by less than a billionth of the extent's longest side. An upper bound just misses if it's likewise below the greatest value. If moving all such bounds out to those values would choose an element that the request leaves out, the reply is `error near-end`. If groups are listed, only their elements count. This error comes after `no-group` and before `empty-part`.

After `error near-end`, ask for `extent`, and use its numbers for the bounds at the mesh's ends. Larger misses aren't caught, and nor is rounding inside the mesh: an anchor at 1.9999999999999998 goes to the box that ends at 2, and not to the one that begins there.

A part's stream is the one that a file with only its element lines would give, apart from the ID. That depends on which elements are chosen, and not on the wording or on any names. To resume, choose the part again, and then send `resume`. It's refused if the mesh has changed, even outside the part.

If you work part by part, save the reply to `fingerprint` before the first part, and compare it on every connection. If it differs, start over from the first part. The server may have been restarted with another mesh, in which an element has moved to a part that you've finished. `start` can't tell, and `info`, `groups` and `extent` may all be unchanged.

## The order
For each limit, the server compares two orders: its own *walk* through neighboring elements, and the order of the element lines in the file, whatever their ids are. It works out the fewest repeats that each allows. The stream is in the file's order if that needs fewer, even where one element doesn't touch the next. Otherwise, and on a tie, it follows the walk. Some third order might repeat fewer still.

- **Long elements from one point, such as stay cables, throw the walk off.** Sorting the file's element lines along the bridge cures it. A girder of 161,206 points with 1,200 cables repeated 15,181 points at limit 150, and none once sorted.
- **A larger limit can repeat far more,** since the walk changes with it. A ring of 820,000 points repeated 147 at limit 77, and 10,231 at 78. The reply to `start` gives the repeats, so a caller can try a few limits before it asks for elements.

## Size and speed
Before a stream starts, the server makes its *plan*: the order of the elements and the releases of their points, for one part and one limit. It keeps the latest plans for other callers.

On four cores, a girder of 4 million bricks (a shuffled 400 MB file, with 441 points in a cross-section) loads in 7 s and takes under 700 MB. The first `start` with a given limit takes 4 to 6 s and keeps 20 MB, a `resume` takes up to 2 s more, and the whole stream takes 3 to 6 s to send. With eight plans kept and three being made, the server takes up to 1.6 GB.

| Limit | 8 | 64 | 200 | 484 |
|-|-|-|-|-|
| Repeats, as a share of its points | 366% | 73% | 30% | none |

If the file lists one cross-section after another, a plan takes about 2 s at most, and there are no repeats from a limit of 464. A limit that only just fits the file's order leaves room for about one element in each batch. The extra `batch` and `check` lines can then make the stream up to 40% larger and 20% slower to send, and a few points more of room avoids that.

Choosing a part goes through all of the elements once, which takes 0.05 to 0.4 s for 3.4 million shells. A box with a bound that just misses the mesh's end goes through them twice. The rest takes time by the part's size, so a hundredth of that mesh takes about a fifteenth of the whole's time. A connection holds its part as a bit for each element, and a part's plan is no larger than the whole's. But that plan is made on a temporary copy of the part. For nearly all of a mesh, it takes 3 to 6 times as long as the whole's plan, and the server needs about twice the memory: 570M for a million bricks, where the whole needs 305M. Without that much, the `start` gets `error busy`.

## What's proved and what's tested
The proofs begin once the file has been read and a request has been parsed, and stop before the reply is written as text. They allow `error busy` for any `start` or `resume`, and for any `part` but `part all`.

**Proved of the mesh:**
- Each element of types 1 to 19 lists as many nodes as the server's table of types says. The table's numbers are only tested.
- `groups` has just the groups that have elements, lowest first, with the right counts. Their names are only tested.
- `extent` has the least and the greatest x, y and z of the points that elements use. It's refused only if there are no elements, and leaves the stream alone.
- `fingerprint` is never refused, and leaves the part and the stream alone.

**Proved of parts:**
- A part should have just the elements that are in a listed group and whose anchors are in the box. Searching the list and finding the anchors are proved, and so is that the part has just the elements that the server accepts. The step between, which accepts or rejects an element by its group and its anchor, is only tested.
- A part's count of elements and its smallest limit are exact. Its count of points is only tested.
- Boxes that don't overlap share no element. Cutting a box in two along an axis gives each of its elements to exactly one half, even if the cut is at the mesh's end.
- If the mesh has thickness along all three axes, the box that `extent` gives has every element, and so does any box around that. This assumes that no coordinate is NaN, which the file's reader is tested to refuse.
- An accepted `part` has every element that it would have if the bounds that just miss were moved out. Which bounds those are, including the billionth, is only tested.
- If the mesh has thickness along all three axes, a box that reaches each of its ends, or misses by less than the server's margin, has every element or is refused. This too assumes that no coordinate is NaN.
- The box that `extent` gives never gets `error near-end`.
- An accepted `part` has no item in its list that matches nothing, isn't empty unless it's `part all`, and ends the stream. No other request changes the part.
- Unless the server is busy, `part` is refused only with `no-group`, for the first item that matches nothing, with `near-end`, if moving out the bounds that just miss would choose another element, or else with `empty-part`, if nothing is chosen.

**Proved of every plan:**
- It has each of the part's elements exactly once, and no other.
- A point is sent only with an element that needs it, when the caller doesn't have it. It's released once each time, right after an element that uses it, and nothing is held after the last element.
- A point comes again only if the caller's memory was full at some element while it was away. Another order might have avoided that.
- The plan follows the file if the server counts fewer repeats that way, and otherwise follows the walk. For a part, both are worked out on just its elements. That the counts are right, and are the fewest that each order allows, is only tested, against an exhaustive search.
- Making a plan, rebuilding a stream and taking a batch always end, and never panic. They can still run out of memory.

**Proved of every stream:**
- Each batch has the plan's next elements, from 1 to 256 of them, with none skipped.
- A caller that follows the batches has all of an element's points when the element comes.
- The points held and all of a batch's new points fit the caller's limit together. A resume's points fit it too.
- A resume has the same points that an unbroken stream of that plan has at that element.

**Proved of `start`, `resume` and `next`:**
- `error limit-too-small` is given just when some element of the part has more different points than the limit, and names the smallest limit that works.
- Unless the server is busy, that's the only refusal of a `start`. A `resume` can also be refused for an ID that isn't the plan's, or a count that's past the end.
- An accepted `start` or `resume` has a plan for the caller's own elements and limit, even if it was kept from earlier. A `start` begins at 0. A `resume` begins at the confirmed count, in a plan with the ID that the caller gave.
- `next` is refused just when there's no stream, or it doesn't confirm exactly what was sent. Unless it's cut off, it gives the next COUNT elements, or all that are left.

**The server also checks as it runs** that the order leaves out no element, and that the limit holds. Both checks are proved never to fail.

**Only tested:**
- The file is read, requests are parsed, and the lines and their checks are written and sent correctly. In particular, a good file loads with all of its elements, one with a section's end missing is refused, and the numbers that are sent read back as they were.
- A connection keeps its part and its stream from one request to the next, and is closed after an error.
- The same mesh, elements and limit give the same stream after a restart, and any other stream has another ID. Getting each element exactly once across a resume depends on this. An ID is a 64-bit hash, so two could match by chance.
- The fingerprint changes just when a resume would be refused. It's a 64-bit hash too.
- A part's stream is the same as that of a file with only its element lines. test/parts.py checks the built server's time and memory for parts, and that choosing one doesn't stall a stream.
- The walk goes through neighbors.
- Timeouts, the shutdown, turns and `error busy` keep their rules, and a caller who keeps to the 10 minutes isn't dropped. Tasks that sleep stand in for slow plans and rebuilds. test/full.py fills the built server with callers, and slow/resumes.py, which is run by hand, sends it more resumes than it has time for.
- A caller gets `error busy` when there's no memory to make its plan. test/memory.py runs the built server under several limits.
- A server that starts answers a few callers. test/startup.py tries the least memory that it accepts.
- Whole callers get their streams in spite of cut and damaged replies, restarts and other callers. test/large.py streams a million elements from the built server, and kills it halfway.

`stet prove --thorough` checks the proofs, and `stet test --thorough --scripts` runs the tests.

## The code
The program is in src/, and begins in main.stet. NOTES.md has the rules that must always hold, and the finer ones that this page leaves out.

| Job | Modules |
|-|-|
| Loading the mesh | gmsh reads the file into a mesh. incidence lists each point's elements, atlas finds where walks start, and groups counts the groups. catalog holds what all connections share. |
| Choosing a part | choice says which elements a request takes, by group_list and boxes. boxes has the extent, the anchors, the rules of boxes and their proofs. parts gathers the elements, or refuses a near miss. |
| Making a plan | extract copies a part to be planned. walk orders the elements along a route. releases decides when points are dropped, with kept's help. plan takes that order or the file's. schedule states the rules that every plan keeps, and pieces says what a connected piece is. |
| Sharing the machine | planner gives out the turns for long work, and keeps the latest plans. |
| Talking to a caller | talk runs a connection's loop, and keeps its session. requests parses the lines that come in, and replies writes all that go out. choosing answers `part`, opening answers `start` and `resume`, and sending answers `next` and `groups`. stream follows a plan in batches. |

The longer proofs are in src/proofs/. A module's own tests are beside it. src/scenes/ tests the whole server on a simulated network, with a file for each subject, and src/main.tests starts it for them. src/helpers/ has the tests' meshes, their caller and a slow model of the repeats. The scripts in test/ and slow/ run the built server, through test/server.py.
