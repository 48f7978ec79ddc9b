#!/bin/sh
# Programs that add the package can be released. A caller's release proves the package's claims
# again, and can refuse one that `stet prove` accepts here, so only a separate project shows this.
set -e
. test/support/caller.sh

awk '/^```/ { fences += 1; next } fences == 1' README.md | release readme
test "$("$work/readme/out/main")" = "-23.0 4.0 0.0"

release tool <<'END'
import io
import studio/facepack { Block, Face }

fn main() {
  var face = Face {
    neutral: [[-20.0, 0.0, 0.0], [20.0, 0.0, 0.0]],
    expressions: [[[-3.0, 4.0, 0.0], [0.0, 0.0, 0.0]], [[0.0, 0.0, 0.0], [3.0, 4.0, 0.0]]],
  }

  face.twins = facepack.find_twins(face.neutral)
  bytes = facepack.pack(face, [[1.0, 1.0]], tolerance: 0.01, cutoff: 1.0 / 1024.0)
  block = Block.open(bytes)
  worst = facepack.measure(block, face, [[1.0, 1.0]]).rest else panic("there are vertices")
  mirror = block.storage()[0].mirror else panic("the smiles are a pair")
  Log.line("off by {worst.distance}, and the mirror of 0 is {mirror}")
  io.write_stdout(bytes)
}
END

release game <<'END'
import io
import studio/facepack { Block }

fn main() {
  bytes = io.read_stdin()
  positions = Block.open(bytes).blended([1.0, 0.25])
  Console.print(positions[0].map(part => part.to_fixed(1)).join(" "))
}
END

test "$("$work/tool/out/main" | "$work/game/out/main")" = "-23.0 4.0 0.0"
