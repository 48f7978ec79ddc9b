# facepack
facepack is a Stet package for games whose faces have many expressions, which are also called blend shapes. Your asset tool packs each face into a small block of bytes, and your game blends expressions straight from that block.

An expression is a movement for each vertex of the face, and it's played at a weight. A vertex's *true position* is its neutral position plus each of its movements times that expression's weight. You tell the packer which combinations of weights your animators use, and give it a tolerance. In each of those combinations, every vertex then lands within that distance of its true position.

To save room, the packer drops negligible movements, stores left and right mirror pairs once, and chooses bit widths for each patch of 32 vertices.

## Packing a face and blending it
Add the package to your program with `stet add PATH_TO_THIS_FOLDER studio/facepack`. Each example on this page is a whole program, which you can put in src/main.stet and run with `stet run`, and is followed by what it prints.

```stet
import studio/facepack { Block, Face, Vector }

fn main() {
  // In your asset tool:
  face = Face {
    neutral: [[-20.0, 0.0, 0.0], [20.0, 0.0, 0.0], [0.0, -50.0, 0.0]],
    expressions: [
      [[-3.0, 4.0, 0.0], [0.0, 0.0, 0.0], [0.0, 0.0, 0.0]],  // A smile on the left
      [[0.0, 0.0, 0.0], [3.0, 4.0, 0.0], [0.0, 0.0, 0.0]],  // and on the right
    ],
    pinned: [2],  // This vertex must never move.
  }

  bytes = facepack.pack(face, combinations: [[1.0, 1.0], [1.0, 0.25]], tolerance: 0.01)

  // In your game, open the block once, and blend in each frame:
  block = Block.open(bytes)
  var positions: List<Vector> = List.filled(block.vertex_count(), [0.0; 3])
  block.blend([1.0, 0.25], edit positions)
  Console.print(positions[0].map(part => part.to_fixed(1)).join(" "))
}
```
```text
-23.0 4.0 0.0
```

| Call | What it does |
|-|-|
| `pack(face, combinations, tolerance, cutoff = 0)` | It returns the block, or fails with a `PackError` that says what's wrong. The tolerance is a straight-line distance, in the mesh's units. The cutoff says how faint a weight is too faint to play, and has to be from 0 to 1. |
| `Block.open(bytes)` | It checks the bytes, borrows them and builds a small index into them, or fails with an `OpenError`. |
| `block.blend(weights, edit positions)` | It writes every vertex's position. It panics unless there's a weight for each expression and a position for each vertex. `block.blended(weights)` returns a new list instead. |
| `block.cutoff()` | It returns the size below which `blend` skips a weight, so that your game can end its fades there. |
| `block.storage()` | It says which expressions were dropped, and which are mirror pairs. |
| `measure(block, face, mixes)` | It returns a `Report` of the largest error in each region and in the rest of the face. A mix is any list of weights, whether or not you supplied it as a combination. It fails with a `PackError` for a malformed face or mix, or for a block with other numbers of vertices or expressions. |
| `face.clear_pinned_movements()` | It lets the pins overrule the expressions. Without it, `pack` refuses a combination that moves a pinned vertex by more than its own tolerance, and names the vertex. |
| `find_twins(positions, axis)` | It pairs left and right vertices, for you to put in `face.twins`. |

### Mirror pairs
To find mirror pairs, `pack` gives each vertex a twin on the other side of the face. It looks across `face.mirror_axis`, which is x by default. It allows for split vertices, and for an ornament, such as an earring, that has up to a third of the vertices. Those are counted as you supply them, split or not. Past that, set `face.twins` yourself. For a lopsided face, call `find_twins` on your symmetric template, and set `face.twins` to the result.

### Regions
A region gives some vertices a tolerance that's tighter or looser than the face's. A vertex's *own tolerance* is the smallest among the regions that list it, or the face's if none does. For a painted map of tolerances, give each vertex a region to itself.

This example holds one vertex to 0.001. It then measures a mix that wasn't supplied, which has no bound and can be further off.

```stet
import studio/facepack { Block, Face, Region }

fn main() {
  face = Face {
    neutral: [[-20.0, 0.0, 0.0], [20.0, 0.0, 0.0]],
    expressions: [[[-3.0, 4.0, 0.0], [0.0, 0.0, 0.0]], [[0.0, 0.0, 0.0], [3.0, 4.0, 0.0]]],
    regions: [Region { vertices: [0], tolerance: 0.001 }],
  }

  bytes = facepack.pack(face, combinations: [[1.0, 1.0]], tolerance: 0.5)

  // An entry is none if it has nothing to measure. `report.rest` is for the vertices in no region.
  report = facepack.measure(Block.open(bytes), face, mixes: [[1.0, 1.0], [2.0, -1.0]])
  if report.regions[0] is some(worst) {
    Console.print("off by {worst.distance.to_fixed(4)} at vertex {worst.vertex}, in mix {worst.mix}")
  }
}
```
```text
off by 0.0018 at vertex 0, in mix 1
```

### Seams
A mesh often repeats its vertices along a texture seam. Unpinned vertices are *copies* if their neutral positions are equal, and so are their movements in every expression. Here 0 equals -0. `pack` finds the copies and stores their movements once, so they land on the same spot and all meet the smallest of their tolerances. Vertices that only touch at rest, like closed lips, still part.

### Weights that have faded
Smoothing such as `weight *= 0.9` leaves a weight lingering above zero. If you pack with a cutoff, `blend` skips each weight whose size, ignoring its sign, is below it. A skipped weight counts as exactly zero and costs as little. Any other weight plays at its full value, and so does a NaN. With no cutoff, or one of 0, nothing is skipped.

```stet
import studio/facepack { Block, Face }

fn main() {
  face = Face {
    neutral: [[-20.0, 0.0, 0.0], [20.0, 0.0, 0.0]],
    expressions: [[[-3.0, 4.0, 0.0], [0.0, 0.0, 0.0]], [[0.0, 0.0, 0.0], [3.0, 4.0, 0.0]]],
  }

  bytes = facepack.pack(face, combinations: [[1.0, 1.0]], tolerance: 0.5, cutoff: 1.0 / 1024.0)
  block = Block.open(bytes)
  Console.print("the cutoff is 1/{1.0 / block.cutoff()}")
  is_skipped = block.blended([1.0, 0.0005]) == block.blended([1.0, 0.0])
  Console.print("a weight of 0.0005 is skipped: {is_skipped}")
}
```
```text
the cutoff is 1/1024
a weight of 0.0005 is skipped: true
```

Your supplied combinations still meet their tolerances. If they have weights below the cutoff, the rest is stored more precisely to make up for what's skipped. Those weights may move a vertex by at most a quarter of its own tolerance. If they'd move it further, **the block gets a lower cutoff than you gave,** so read it from `block.cutoff()`.

Any other mix is off by the movement that it skips, as well as by its usual error. So keep the cutoff times your longest movement well under the tolerance, and check with `measure`.

Without a cutoff, set a weight to exactly 0 once it has faded. Any weight that plays costs a full pass over its expression, and one below about 1e-35 makes subnormal floats, which can be over 60 times as slow.

### Demos
Run these from the package's folder. [demo/main.stet](demo/main.stet) is a fuller program to start from. It packs one athlete's face, prints what became of each expression, and plays a wink.

    stet build demo/main.stet -o tmp/demo && tmp/demo

[demo/bench.stet](demo/bench.stet) packs a face of a game's size, and compares its size and the time of a blend with those of sparse floats.

    stet build demo/bench.stet -o tmp/bench && tmp/bench

[demo/match.stet](demo/match.stet) packs ten faces and blends them through a match, which takes about half a minute. It prints the times, and checksums that show whether a change has kept the blocks and the positions.

    stet build demo/match.stet -o tmp/match && tmp/match

[demo/lingering.stet](demo/lingering.stet) times blends whose idle weights are skipped, and fails if they take half as long again as with zeros.

    stet build demo/lingering.stet -o tmp/lingering && tmp/lingering

## What's proved and what's only tested
[proved.stet](proved.stet) states the promises, from the face that you pack to the positions that your game gets. Distances are from true positions, which count the skipped weights too. They're worked out in 64-bit floats, as [mesh/truth.stet](mesh/truth.stet) defines.

The packer itself isn't proved right. Instead, `pack` checks each block before it returns it. The promises about your neutral face, pins, copies and cutoff rest on those checks too.

### Proved
- When every weight is zero or skipped, you get your neutral face back, bit for bit.
- A pinned vertex keeps its neutral position bit for bit, under any weights, even infinite or NaN ones.
- Copies land on the same spot under any weights, and `pack` finds every copy. Their bits are the same too, except in the neutral face, where one may have -0 and another 0.
- A weight whose size is below the block's cutoff gives exactly the positions that a zero gives, bit for bit. No other weight is skipped, not even a NaN.
- In a supplied combination, the weights that are skipped move no unpinned vertex by more than a quarter of its own tolerance.
- A block that `pack` returns has a cutoff no higher than yours, and never skips a weight of 1.
- `blend` gives the same bits as the simple blend in [format/plain.stet](format/plain.stet), which adds each stored movement times its full weight. What was in `positions` makes no difference. This assumes that the block stores no vertex twice, and that its header, its links between copies and its packed numbers are read correctly. Those are only tested.
- No bytes can make `Block.open` panic. No block that opens can make `blend` or `blended` panic, given lists of the right sizes. `open` and `blend` always finish.
- `blend` allocates no memory.
- A report never understates an error. Each entry is exactly the largest distance among its vertices, in the mixes that you gave. Ties go to the lowest mix and then the lowest vertex, and a distance that isn't a number counts as infinite. An entry is none only if it has no vertices or no mixes.

### Checked on every call of `pack`
These checks are proved to miss nothing.
- In each supplied combination, every vertex lands within its own tolerance. `pack` plays them all through `blend`, and fails if one is off.
- The block opens, has your neutral face, stores no movement for a pinned vertex, links all the copies, and has the cutoff that was chosen for it. `pack` panics otherwise.

### Only tested
- `pack` succeeds on a sound face, unless its pins or the rounding of 32-bit floats put a vertex's own tolerance out of reach. A refusal names the first vertex that's off, or the first bad region.
- A block's cutoff is the largest, up to yours, that skips at most that quarter, unless that leaves too little for the rounding of floats. No face is refused for a cutoff from 0 to 1. A skipped weight takes about as little time as a zero.
- `measure` succeeds on a sound face, sound mixes and a block of the right size.
- Unpinned vertices also stay within their own tolerances while any of a combination's weights fade to zero, during a cross-fade between two combinations, and for an expression that's played alone at weight 1, even if no combination uses it. This assumes a tolerance well above the rounding of 32-bit floats. With a cutoff, the movement that's skipped comes on top. Other mixes have no bound.
- Negligible movements are dropped, and `pack` stores no vertex twice. Vertices that aren't copies are never taken for them.
- A tight region doesn't make the rest of the face pay for its precision.
- Mirror pairs are found, even if vertices are split, up to a third of those that you supply belong to an ornament, and a region is on one side only. A wrong twin costs only size. Sides that differ in a float's last bit are shared too, unless the tolerance is so tight that rounding could use it all.
- A patch's codes are unpacked exactly. The tests try every base, and every value of each byte of a code, in every slot and at every width.
- The packer's budget, fitting and writer agree exactly with plain versions.
- A block that's cut short or has a flipped bit is refused.
- `storage` reports correctly, and doesn't panic on a forged block.
- A program that adds the package can be released. Its release proves the package's claims again, so after changing one, run [slow/release_each_call.sh](slow/release_each_call.sh), which releases each call from a separate project.

## Size and speed
[demo/match.stet](demo/match.stet) invents ten faces with 24,025 vertices and 500 expressions, and packs each with 1,000 combinations of 10 to 60 expressions, at a tolerance of 0.1 mm. One has a scan's noise of up to 0.005 mm on every vertex. It then cross-fades all ten for 18,000 frames. These times are from a shared x86-64 server with AVX-512, whose speed varies with its load:

| | Size | Time |
|-|-:|-:|
| A face as dense floats | 144 MB | |
| Packing it, on four cores | 2.1 MB | 0.13 to 0.25 s |
| Packing the scanned face | 6.6 MB | 0.6 to 1 s |
| Opening a block | an index of 10 to 15% more | 1 to 3 ms |
| One blend of about 70 expressions, on one core | | 105 to 190 µs |

A blend takes about a fifth longer with only AVX2. It uses about 35 KB of stack, and stays on the calling thread, since starting threads would allocate. If your game has cores to spare, blend the faces side by side, as in `meshes.parallel_each(…)`, which is two to three times as fast on four cores. For comparison, sparse floats take 16 MB a face.

Regions save the most on a scanned face. One with 5,041 vertices and 150 expressions takes 1,423 KB at 0.02 mm. It takes 220 KB with only its lips at 0.02 and the rest at 0.5, and 215 KB with a painted map that loosens away from the lips. With regions, `pack` tries up to three ways of grouping the vertices, and can take three times as long, or more if a map's tolerances span many powers of ten. `measure` takes about as long as `pack` with the same mixes, or less.

Noise above a few percent of the tolerance isn't negligible once dozens of expressions add up, so it's stored, and the block is several times larger and slower. Stored noise isn't mirrored either, so on a scan with a tight region, `storage` may name no mirror for a small expression whose real movements are shared.

A cutoff adds at most 8 bytes to a block if no supplied weight is below it. Otherwise the cost goes by how much of the tolerance is skipped. On a face like the match's, 1/65536 added at most about 1%. A cutoff so high that it had to be lowered added 2%. On a scan, whose noise already needs most of the tolerance, 1/1024 added 18%, and one that had to be lowered doubled the block. Packing can be ten times as slow if the supplied combinations have lingering weights, and slower still if their order lowers the cutoff thousands of times.

## Limits
A block holds at most 65,536 expressions, and is under 4 GiB. Packing is meant for hundreds of expressions, since its time grows with the square of how many move the same vertices.

## Earlier releases
A block that you've already shipped opens and blends as it always has. It keeps its cutoff, even one above 1, which `pack` now refuses.

The format has three versions, and a block is in the earliest one that can hold it. An earlier release of this package refuses a version that it doesn't know as `not_a_block`, so **update the game along with the asset tool.**

| The block begins | When it's used | Which releases refuse it |
|-|-|-|
| FPK1 | The block has no copies and no cutoff. | None does. |
| FPK2 | It has copies, but no cutoff. | Those from before copies do. |
| FPK4 | It has a cutoff above 0. | Those from before cutoffs do. |

## Finding your way in the code
[facepack.stet](facepack.stet) has the public calls, and `pack` there shows the steps of packing in order.

- mesh/ describes and validates the input, finds twins and copies, and adds up true movements.
- packer/ chooses the cutoff, the tiles and the patches.
- format/ writes, opens and blends a block. [format/block.stet](format/block.stet) describes the bytes.
- audit/ compares a finished block with its face, for `pack` and for `measure`.

[NOTES.md](NOTES.md) lists the rules that must always hold and the finer points that this page leaves out. [AGENTS.md](AGENTS.md) says where tests go.
