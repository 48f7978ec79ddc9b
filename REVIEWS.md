# Reviews
## 2027-01-08, at 30b58ff
**No bug was found.** Lengths below are in millimeters.

### What was tried
All of it went through a separate program that imports the package.
- 150,000 random small faces, against plain sums in 64-bit floats. They had mirror pairs on each axis, opposite expressions that cancel, copies, pins, overlapping regions, tolerances from 0 up, scales from 1e-30 to 1e30, negative and subnormal weights, and cutoffs up to 3.
  - Supplied combinations, pins, copies, skipping and reports were all right. Where the tolerance was well above rounding, so were fades, cross-fades and lone expressions, and the cutoff was lowered only as NOTES.md allows.
  - No face was refused that a dense blend in 32-bit floats could serve, or only because it had a cutoff.
  - With no cutoff, every block was the previous release's, byte for byte.
- Large input: the match's face shuffled, split six ways and with a region for each vertex, a million vertices, and 65,536 expressions. Each packed within 3 s.
- A block with a cutoff, cut short at every length, and with 500,000 random changes under a correct checksum. Nothing panicked. The previous release refuses the intact block.
- The examples in README.md.

### For the owner to decide
These follow the rules in NOTES.md, but could hurt a user. The worst is first.

1. **One faint supplied weight can make a scan's block five times as large, or more, with no warning.** The largest growth that README.md gives is 140%.
   - Take the ticket's case 6 (`random.new(1)`, at 0.1). Replace expression 0 with a jaw that moves rows 1 to 29 by (0, -10, 0), and then call `add_noise` with 0.005. Also supply 100 frames in which the jaw fades alone, by `weight *= 0.9`.

     | Cutoff given | Block's cutoff | Bytes | Expressions with a mirror |
     |-|-|-:|-:|
     | 0 | 0 | 211,046 | 123 |
     | 1/1024 | 1/1024 | 213,870 | 123 |
     | 1/128 | 1/128 | 659,670 | 0 |
     | 1/64 | 0.0108 | 1,017,728 | 0 |

   - Or add to case 6's face, with that noise, an expression that moves every unpinned vertex by 10, and play it in just one combination, under a cutoff of 1/64. At a weight of 0.0099 the block takes 2,656,212 bytes, and blends about four times as slowly. At 0.0101 it takes 212,538, since the cutoff is lowered.
   - Should the cutoff give way before skipping takes nearly all of a tolerance? Today the highest cutoff wins, whatever it costs.
2. **A cutoff can spoil mixes that weren't supplied, with no warning.** This is the second open question in NOTES.md.
   - Pack README.md's two smiles and their combinations at 0.01, with a cutoff of 1/64. The fade [1, 0.015] is off by 0.075, which is 7.5 times the tolerance.
   - With no combinations and a cutoff of 1024, a slip for 1/1024, the face packs, and [1, 1] gives the neutral face. That's at odds with the settled rule that every expression can be played alone at weight 1. Should a cutoff above 1 be refused, or lowered to 1?
3. **Lingering weights in supplied combinations slow packing about tenfold, even though the cutoff skips them.** With a cutoff of 1/65536, a scan like the match's packs in 1.3 s if the idle weights are 0. If they're 1e-40 it takes 13 s, and the block is 8% larger. With 5,000 smoothed frames as the combinations, it takes 62 s, against 7 s if they're cleaned first. So a tool that supplies recorded frames still gains by cleaning its weights by hand.

## 2027-01-08, at a89583d
**Three bugs were found.** The first stops a user from shipping, and the others cost only size. No vertex was ever out of tolerance. Lengths are in millimeters.

### Bugs
1. **A program that adds the package, and packs or blends, can't be released.**
   - **Input:** Run `stet new . tool` in an empty folder, and empty its src/ and test/. Run `stet add PATH_TO_THIS_FOLDER studio/facepack`, put README.md's first example in src/main.stet, and run `stet release`. The toolchain was 20270105-b000e3838.
   - **Right answer:** It writes out/main. SPEC.md asks for a package that other programs import, and a release is how they ship.
   - **What happened:** It exits with 1, and builds nothing. `--thorough --fresh` and `stet prove` name the same two claims.

         release: FAILED: 2 claims aren't proved (deps/studio.facepack/format/proofs/listing.stet:112, deps/studio.facepack/format/proofs/queued.stet:72).

     For both, it couldn't prove `bytes[offset..bytes.size].size <= 1 << 48` in `can_add`.
   - A tool that only calls `pack` fails alike, and so does a game that only calls `open` and `blended`. Programs that only call `open` or `find_twins` are released. The package at a48a3bf, before the cutoff, fails too.
   - These all pass, so they won't show whether it's mended: `stet prove --thorough`, `stet release` and `stet release demo/main.stet` here, and `stet run`, `stet build` and `stet prove deps` in the caller. So the toolchain may share the blame.
2. **Split vertices and an ornament together hide every mirror pair.**
   - **Input:** Take `smiling(30)` from tests/mirror.tests, and split each vertex in six, as a flat-shaded export would. Append that file's earring, unsplit, with 1,000 links in place of 100. It's 16% of the 6,400 vertices. Pack with [1, 1] at 0.01.
   - **Right answer:** Each smile is the other's mirror. README.md says that pairs are found "even if vertices are split or up to a third of them belong to an ornament".
   - **What happened:** `storage` names no mirror, no patch is shared, and `find_twins` pairs no vertex. With 400 links it pairs all 5,400 of the face's.
   - The demo's face with 71 by 71 vertices and 150 expressions goes from 122 expressions with a mirror to none in the same way. Split in six, that's with an ornament of 15% of the vertices, and split in three, with one of 26%. The block is about a tenth larger for it.
3. **At a very tight tolerance, a mirror pair isn't shared if its sides differ in a float's last bit.**
   - **Input:** Take README.md's two smiles and their combinations, change the right smile's 3.0 to 3.0000002, and pack at 0.00005. A region {0, 1} at 0.00005, on a face at 0.5, does the same.
   - **Right answer:** The pair is shared, in 766 bytes, as it is with 3.0. `measure` puts that block only 0.00000024 from the changed face. NOTES.md says that "mirror pairs are shared wherever one stored movement can serve both sides".
   - **What happened:** The block takes 1,152 bytes, and `storage` names no mirror. With the region on vertex 0 alone, the pair is shared.
   - It takes dense mixes for this to matter. I gave the demo's face 71 by 71 vertices, 500 expressions, the demo's jaw, and 300 combinations that play them all, at 0.005. Changing the last bit of one side's y movements took it from 1,702,430 bytes to 2,207,340. At 0.02 it cost under 1%.

### What else was tried
All of it went through a separate program that imports the package, and was right.
- The size limit. A block of 4,222,187,572 bytes packed in 12 s, opened, and played each of its 345 expressions exactly. With 355 the face was refused as too large.
- 1,500 faces of 2,000 to 14,000 vertices and up to 300 expressions, with painted maps, noise, copies, wrong twins, negative weights, or 1,700 from the origin. Fades, cross-fades and lone expressions were all within each vertex's own tolerance.
- Sixty faces packed and blended one at a time, in parallel, and on one core. Blocks and positions had the same checksums, as they did with only AVX2 and in a development build. No other processor was tried.
- Twins on a face that's rough by up to 0.1 and also has an ornament of a third of its vertices.
- Times on the match's face, with movements that tail off into subnormal floats (0.4 s), all 500 weights playing (1.2 s), and 50,000 combinations (10 s). `measure` was quicker than `pack` each time.

### For the owner to decide
**The order of the combinations can make lowering the cutoff a hundred times as slow.** I don't count this as a bug, since the input is contrived. On a face of 155 by 155 vertices, let two expressions pull the jaw by (20, 0, 0) and (-20, 0, 0). Supply 2,941 frames that play them at w and 0.998 w, as w rises from 0.0001 to 0.02 by 0.18% a frame. At 0.02, with a cutoff of 1/64, packing takes 34 s, against 0.3 s with the frames reversed. README.md mentions up to three times as long. With 3,000 ordinary smoothed frames it took twice as long.
