# facepack
A Stet package that packs a face's expressions (blend shapes) into a small block of bytes, and blends them straight from it.

Give it the neutral face, each expression's movements, the combinations that your animators use, and a tolerance. It drops negligible movements, stores left and right mirror pairs once, and chooses bit widths for each patch of 32 vertices.

## Using it
Add it to your program with `stet add PATH_TO_THIS_FOLDER studio/facepack`.

```stet
import studio/facepack { Block, Face, Vector }

fn main() {
  // In your asset tool:
  face = Face {
    neutral: [[-20.0, 0.0, 0.0], [20.0, 0.0, 0.0], [0.0, -50.0, 0.0]],
    expressions: [
      [[-3.0, 4.0, 0.0], [0.0, 0.0, 0.0], [0.0, 0.0, 0.0]],  // A smile on the left
      [[0.0, 0.0, 0.0], [3.0, 4.0, 0.0], [0.0, 0.0, 0.0]],  // and on the right
    ],
    pinned: [2],
  }

  bytes = facepack.pack(face, combinations: [[1.0, 1.0], [1.0, 0.25]], tolerance: 0.01)

  // In your game, open the block once, and blend in each frame:
  block = Block.open(bytes)
  var positions: List<Vector> = List.filled(block.vertex_count(), [0.0; 3])
  block.blend([1.0, 0.25], edit positions)
  Console.print(positions[0].map(part => part.to_fixed(1)).join(" "))  // -23.0 4.0 0.0
}
```

| Call | What it does |
|-|-|
| `pack(face, combinations, tolerance)` | Returns the block, or fails with a `PackError` that says what's wrong. The tolerance is a straight-line distance, in the mesh's units. |
| `face.clear_pinned_movements()` | Lets the pins overrule the expressions. Without it, `pack` refuses a combination that moves a pinned vertex by more than the tolerance. |
| `find_twins(positions, axis)` | Pairs left and right vertices. `pack` does this itself, across `face.mirror_axis`, which is x by default. For a lopsided face, call it on your symmetric template and set `face.twins`. |
| `Block.open(bytes)` | Checks the bytes and borrows them, or fails with an `OpenError`. |
| `block.blend(weights, edit positions)` | Writes every vertex's position. It panics unless there's a weight for each expression and a position for each vertex. `block.blended(weights)` returns a new list. |
| `block.storage()` | Says which expressions were dropped, and which are mirror pairs. |

[demo/main.stet](demo/main.stet) is a fuller program to start from, and [format/block.stet](format/block.stet) describes the bytes.

    stet build demo/main.stet -o tmp/demo && tmp/demo
    stet build demo/bench.stet -o tmp/bench && tmp/bench

## What you can rely on
**Proved**
- With all weights at zero, the neutral face comes back bit for bit.
- A pinned vertex keeps its neutral position bit for bit under any weights, even infinite or NaN ones.
- No bytes can make `Block.open` panic.
- `blend` allocates no memory.

The first two hold for every block that `pack` returns, and every blend of it that returns. They rest on a check that `pack` makes on every call: that the block has your neutral face, and lists no pinned vertex among those that can move.

**Checked on every call of `pack`**
- In each supplied combination, every vertex lands within the tolerance. `pack` plays them all through `blend`, compares that with the original movements blended in 64-bit floats, and fails if one is off. That comparison is only tested.

**Only tested**
- `pack` succeeds on a sound face, unless its pins or the rounding of 32-bit floats put the tolerance out of reach.
- Unpinned vertices also stay within the tolerance while any of a combination's weights fade to zero, during a cross-fade between two combinations, and for an expression that's played alone at weight 1. This assumes a tolerance well above the rounding of 32-bit floats. Other mixes have no bound.
- Negligible movements are dropped, and mirror pairs are found.
- The fast blend agrees with a plain one at every bit width, and doesn't panic on a block that opens.
- A block that's cut short or has a flipped bit is refused.

## Size and speed
The benchmark invents faces with 24,025 vertices and 500 expressions, and 1,000 combinations of 30 expressions each, at a tolerance of 0.1 mm. On an x86-64 server, with blending on one core:

| | Size | One blend |
|-|-:|-:|
| Dense floats | 144 MB | |
| Sparse floats | 16.2 MB | 93 µs |
| Packed | 1.9 MB | 64 µs |

Packing such a face takes 0.7 s on four cores, or about 5 s if every vertex has a scan's noise. Noise above a few percent of the tolerance isn't negligible once 30 expressions add up, so it's stored, and the block is several times larger and slower.

A block holds at most 65,536 expressions, and is under 4 GiB.
