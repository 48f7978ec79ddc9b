# Notes
## Rules that must always hold
1. In every combination that I supplied, each vertex lands within its own tolerance of its true position, where my own movements put it.
2. With every weight at zero, I get my neutral face back, bit for bit.
3. A pinned vertex never moves, whatever the weights are.
4. A sound face is always packed, unless its pins or the rounding of 32-bit floats put a vertex's own tolerance out of reach. No face is refused because it has a cutoff from 0 to 1.
5. A damaged block is refused when it's opened, and a block that opens never crashes my game.
6. Blending allocates no memory.
7. Copies of a vertex never come apart, whatever the weights are.
8. The report never understates an error.
9. A skipped weight gives exactly the positions that a weight of zero gives, bit for bit.
10. A weight whose size is at or above the cutoff that I gave is never skipped.
11. In a combination that I supplied, the skipped weights move no unpinned vertex by more than a quarter of its own tolerance.
12. Every block that's already shipped opens and blends as before, even one whose cutoff is above 1.
13. A program that adds the package can be released, whichever of its calls it uses.

## Other rules
- Weights may be negative or above 1, in a supplied combination and in a blend.
- A face may have no vertices, no expressions or no combinations, and may list a pin twice.
- A tolerance of zero is accepted. It's met only where blending in 32-bit floats is exact.
- If several things are wrong, `pack` names the first of these: the cutoff, the tolerance, a neutral position, an expression, a pin, the twins, a region, a combination, and the number of expressions.
- An expression that's dropped keeps its number, and its weight then has no effect.
- Vertices that share a position, as along a seam, are paired with those on the other side in the order of their numbers. Copies have one twin between them, which is the first free one that any of them has.
- Mirror pairs are shared wherever one stored movement can serve both sides, with room for the worst rounding of floats. So where rounding could use up the whole tolerance, only equal sides are shared. That's below about 0.000005 for README.md's smiles, and begins near 0.005 with 500 expressions playing at once. A close call is stored twice, if the one movement would take more bytes as exact floats than the two do apart.
- If a face has the same expression twice, its opposite may share some patches with each of the two, and `storage` may then name no mirror for it.
- A region may be empty, overlap others, list a vertex twice, hold pins, or lie on one side only. It's refused if its tolerance is negative or not finite, or it lists a vertex that the face lacks.
- Neighbors whose tolerances are within a factor of two may be stored at the tighter one, and so may others where that makes the block over 4 KB smaller.
- A vertex counts in the report of every region that lists it, and a distance above its tolerance isn't a failure.
- A miss among copies names the one whose own tolerance was missed.
- A cutoff is a 32-bit float, as weights are. One of -0 counts as 0.
- A block's cutoff is the largest, up to the one given, that keeps rule 11, so only a supplied combination can lower it, and never a fade. If that leaves too little for the rounding of floats, or makes the block too large, the skipped weights may use none of the tolerance. If even that fails, as it can where skipped movements cancel exactly, the block has no cutoff.
