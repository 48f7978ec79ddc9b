// Blocks and patches for the tests to share.

import crc
import ../mesh/input { Face }
import ../mesh/vector { Vector }
import ./patch { Movements, Patch, tile_size }
import ./plain_writer { Contents, Reference, Tile }

// Expression 0 moves vertex 0 by (1, 2, 3), and expression 2 moves vertex 2 by its mirror image.
// Vertex 1 is in no tile.
pub fn small_contents() -> Contents {
  moved = patch.quantize(all_alike([1.0, 2.0, 3.0]), 1.0) else panic("whole numbers fit")
  Contents {
    neutral: [[1.0, 0.0, 0.0], [-0.0, 5.0, 0.0], [-1.0, 0.0, 0.0]],
    expression_count: 3,
    tiles: [
      Tile { vertices: [0], references: [Reference { expression: 0, patch: 0 }] },
      Tile {
        vertices: [2],
        references: [Reference { expression: 2, patch: 0, is_mirrored: true }],
      },
    ],
    patches: [moved],
  }
}

pub fn small_block(cutoff: F32 = 0.0) -> List<u8> {
  plain_writer.write(Contents { ..small_contents(), cutoff }) else panic("it's small")
}

// The face that the small block holds exactly.
pub fn small_face() -> Face {
  var expressions = List.filled(3, List.filled(3, vector.zero))
  expressions[0][0] = [1.0, 2.0, 3.0]
  expressions[2][2] = [-1.0, 2.0, 3.0]
  Face { neutral: small_contents().neutral, expressions, pinned: [1] }
}

// Corrects the checksum after an edit, as someone who forged a block would.
pub fn reseal(edit bytes: [u8]) {
  end = bytes.size - 4
  bytes.store_le32(end, crc.crc32(0, bytes[..end]))
}

pub fn all_alike(movement: Vector) -> Movements {
  [[movement[0]; tile_size], [movement[1]; tile_size], [movement[2]; tile_size]]
}

pub fn movements_of(stored: Patch) -> Movements {
  match stored {
    :exact(movements) => movements
    :quantized(quantized) => {
      var movements = all_alike(vector.zero)
      step = patch.step_of(quantized.step_code)
      for axis, levels in quantized.levels {
        for slot, level in levels { movements[axis][slot] = F32(level) * step }
      }

      movements
    }
  }
}
