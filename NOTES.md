# Notes

## Open questions about the spec
- **Where does the mesh come from?** The spec doesn't say. The operator gives the server one file, in Gmsh's MSH 2.2 text format, and callers only read it.
- **What does "only when memory forces it" compare with?** Finding the best of all possible orders is NP-hard. So the server picks a good order for the caller's limit, and repeats the fewest points that this order allows. Another order might repeat fewer.
- **Who remembers what was confirmed?** The caller does, since only it knows which work outlived the interruption. It saves a count of elements with its results, and gives that count to resume. The server saves nothing.

## Rules that must always hold
1. I get every element exactly once, however often I'm interrupted.
2. When I get an element, I'm holding all of its points.
3. I never have to hold more points than I declared, even if I keep a whole batch until I've checked it.
4. If my limit is too small for some element, I'm told at the start, and any other limit is accepted.
5. A point comes just before I need it, and I'm told to forget it right after I've used it. It comes again only if I had no room to keep it.
6. When I resume, I get back exactly the points that I was holding. If the mesh has changed, I'm refused.
7. I can tell a damaged or unfinished batch from a good one before I use it.
