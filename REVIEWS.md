# Reviews
## 2027-01-08, at 30b58ff
**No bug was found.** Lengths below are in millimeters.

### What was tried
All of it went through a separate program that imports the package.
- 150,000 random small faces, against plain sums in 64-bit floats. They had mirror pairs on each axis, opposite expressions that cancel, copies, pins, overlapping regions, tolerances from 0 up, scales from 1e-30 to 1e30, negative and subnormal weights, and cutoffs up to 3.
  - Supplied combinations, pins, copies, skipping and reports were all right. Where the tolerance was well above rounding, so were fades, cross-fades and lone expressions, and the cutoff was lowered only as NOTES.md allows.
  - No face was refused that a dense blend in 32-bit floats could serve, or only because it had a cutoff.
  - With no cutoff, every block was the previous release's, byte for byte.
- Large input: the match's face shuffled, split six ways and with a region for each vertex, a million vertices, and 65,536 expressions. Each packed within 3 s.
- A block with a cutoff, cut short at every length, and with 500,000 random changes under a correct checksum. Nothing panicked. The previous release refuses the intact block.
- The examples in README.md.

### For the owner to decide
These follow the rules in NOTES.md, but could hurt a user. The worst is first.

1. **One faint supplied weight can make a scan's block five times as large, or more, with no warning.** The largest growth that README.md gives is 140%.
   - Take the ticket's case 6 (`random.new(1)`, at 0.1). Replace expression 0 with a jaw that moves rows 1 to 29 by (0, -10, 0), and then call `add_noise` with 0.005. Also supply 100 frames in which the jaw fades alone, by `weight *= 0.9`.

     | Cutoff given | Block's cutoff | Bytes | Expressions with a mirror |
     |-|-|-:|-:|
     | 0 | 0 | 211,046 | 123 |
     | 1/1024 | 1/1024 | 213,870 | 123 |
     | 1/128 | 1/128 | 659,670 | 0 |
     | 1/64 | 0.0108 | 1,017,728 | 0 |

   - Or add to case 6's face, with that noise, an expression that moves every unpinned vertex by 10, and play it in just one combination, under a cutoff of 1/64. At a weight of 0.0099 the block takes 2,656,212 bytes, and blends about four times as slowly. At 0.0101 it takes 212,538, since the cutoff is lowered.
   - Should the cutoff give way before skipping takes nearly all of a tolerance? Today the highest cutoff wins, whatever it costs.
2. **A cutoff can spoil mixes that weren't supplied, with no warning.** This is the second open question in NOTES.md.
   - Pack README.md's two smiles and their combinations at 0.01, with a cutoff of 1/64. The fade [1, 0.015] is off by 0.075, which is 7.5 times the tolerance.
   - With no combinations and a cutoff of 1024, a slip for 1/1024, the face packs, and [1, 1] gives the neutral face. That's at odds with the settled rule that every expression can be played alone at weight 1. Should a cutoff above 1 be refused, or lowered to 1?
3. **Lingering weights in supplied combinations slow packing about tenfold, even though the cutoff skips them.** With a cutoff of 1/65536, a scan like the match's packs in 1.3 s if the idle weights are 0. If they're 1e-40 it takes 13 s, and the block is 8% larger. With 5,000 smoothed frames as the combinations, it takes 62 s, against 7 s if they're cleaned first. So a tool that supplies recorded frames still gains by cleaning its weights by hand.
