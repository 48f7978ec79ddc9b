# Notes
## Open questions about the spec
- **What if a supplied combination moves a pinned vertex by more than the tolerance?** The vertex can't both stay still and land near its original position, so packing is refused, and the failure names the vertex. A caller who wants the pin to win calls `clear_pinned_movements` first.
- **Is an expression negligible just because no combination uses it?** We say no, since it would silently do nothing once an animator did use it. Every expression is stored precisely enough to be played alone at weight 1.
- **Should a mix that wasn't supplied have a bound?** We say no, beyond the fades that README.md lists, since that would cost size. With 300 expressions packed in mixes of 30, playing them all at once was off by 2.6 tolerances.
- **Should `blend` treat a vanishing weight as zero?** It doesn't, so a game whose weights decay without reaching 0 can find blends 20 times as slow. A cutoff would cure that, but would ignore a tiny weight on a huge movement.
- **Does a face ever have thousands of expressions that move the same vertices?** We assume not, so the search for mirror pairs compares every two. For 64 vertices, 4,000 take 0.2 s and 65,536 take 90 s. A capped search would be quicker, and would miss some pairs.

## Rules that must always hold
1. In every combination that I supplied, each vertex lands within my tolerance of where the original movements put it.
2. With every weight at zero, I get my neutral face back, bit for bit.
3. A pinned vertex never moves, whatever the weights are.
4. A sound face is always packed, unless its pins or the rounding of 32-bit floats put the tolerance out of reach.
5. A damaged block is refused when it's opened, and a block that opens never crashes my game.
6. Blending allocates no memory.

## Other rules
- Weights may be negative or above 1, in a supplied combination and in a blend.
- A face may have no vertices, no expressions or no combinations, and may list a pin twice.
- A tolerance of zero is accepted. It's met only where blending in 32-bit floats is exact.
- An expression that's dropped keeps its number, and its weight then has no effect.
- Vertices that share a position, as along a seam, are paired with those on the other side in the order of their numbers.
- If a face has the same expression twice, its opposite may share some patches with each copy, and `storage` may then name no mirror for it.
