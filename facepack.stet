// Packs a face's expressions into a small block of bytes, and blends them straight from it.

pub module

import ./format/block
import ./mesh/face as input
import ./mesh/vector

pub type Vector = vector.Vector
pub type Face = input.Face
pub type Combination = input.Combination
pub type PackError = input.PackError
pub type Block = block.Block
pub type OpenError = block.OpenError
