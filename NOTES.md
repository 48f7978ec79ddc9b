# Notes
## Open questions about the spec
- **Should a pair be shared where rounding could use up the whole tolerance?** We assume not, unless its sides are exactly equal, since even a last bit's difference could then break rule 1 or 4. For README.md's smiles that's below about 0.000005, and with 500 expressions playing at once, it begins near 0.005.

## Rules that must always hold
1. In every combination that I supplied, each vertex lands within its own tolerance of where the original movements put it.
2. With every weight at zero, I get my neutral face back, bit for bit.
3. A pinned vertex never moves, whatever the weights are.
4. A sound face is always packed, unless its pins or the rounding of 32-bit floats put a vertex's own tolerance out of reach. No face is refused because it has a cutoff from 0 to 1.
5. A damaged block is refused when it's opened, and a block that opens never crashes my game.
6. Blending allocates no memory.
7. Copies of a vertex never come apart, whatever the weights are.
8. The report never understates an error.
9. A skipped weight gives exactly the positions that a weight of zero gives, bit for bit.
10. A weight whose size is at or above the cutoff that I gave is never skipped.
11. In a combination that I supplied, the skipped weights move no unpinned vertex by more than a quarter of its own tolerance.
12. Every block that's already shipped opens and blends as before, even one whose cutoff is above 1.
13. A program that adds the package can be released, whichever of its calls it uses.

## Other rules
- Weights may be negative or above 1, in a supplied combination and in a blend.
- A face may have no vertices, no expressions or no combinations, and may list a pin twice.
- A tolerance of zero is accepted. It's met only where blending in 32-bit floats is exact.
- An expression that's dropped keeps its number, and its weight then has no effect.
- Vertices that share a position, as along a seam, are paired with those on the other side in the order of their numbers. Copies have one twin between them, which is the first free one that any of them has.
- If a face has the same expression twice, its opposite may share some patches with each copy, and `storage` may then name no mirror for it.
- A region may be empty, overlap others, list a vertex twice, hold pins, or lie on one side only. One whose tolerance is negative or not finite, or that lists a vertex that the face lacks, is refused, and the failure names the first.
- Mirror pairs are shared wherever one stored movement can serve both sides, with room for the worst rounding of floats. The exception is a close call, where that movement would take more bytes as exact floats than the two do apart. Neighbors whose tolerances are within a factor of two may be stored at the tighter one, and so may others where that makes the block over 4 KB smaller.
- A vertex counts in the report of every region that lists it, and a distance above its tolerance isn't a failure.
- A miss among copies names the one whose own tolerance was missed.
- A cutoff is a 32-bit float, as weights are. One of -0 counts as 0.
- A block's cutoff is the largest, up to the one given, that keeps rule 11. If that leaves too little for the rounding of floats, or makes the block too large, the skipped weights may use none of the tolerance. If even that fails, as it can where skipped movements cancel exactly, the block has no cutoff.
- The report measures a blend that skips weights against the original movements at their full weights.

### Settled by the owner
- If a supplied combination moves a pinned vertex by more than its own tolerance, packing is refused, and the failure names the vertex. A caller who wants the pin to win calls `clear_pinned_movements` first.
- An expression isn't negligible just because no combination uses it. Every expression is stored precisely enough to be played alone at weight 1.
- A mix that wasn't supplied has no bound, beyond the fades that README.md lists. The report is how to check one.
- In a block whose cutoff is 0, `blend` doesn't treat a vanishing weight as zero, though such weights can make it over 60 times as slow.
- A game that's already shipped needn't open new blocks, whether they have copies or a cutoff, so long as it refuses them.
- A face doesn't have thousands of expressions that move the same vertices, so the search for mirror pairs compares every two.
- Packing refuses a cutoff above 1, whatever the combinations, so that every expression plays alone at weight 1.
- A supplied combination that needs a faint weight lowers the block's cutoff.
- A fade that wasn't supplied never lowers the cutoff, so it can be off by its tolerance plus the movement that's skipped.
- An ornament may have up to a third of the vertices, counted as they're supplied, split or not. Past that, the caller supplies the twins.
- Packing may be slow if supplied combinations have lingering weights, or come in an order that lowers the cutoff many times.
