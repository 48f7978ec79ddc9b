// What the header says, of the patch that some bytes start with. Claims use these and not
// `load_header`, so that a slip in one can't change both a blend and what it's checked against.

part of patch

pub spec fn is_exact(bytes: [u8]) -> Bool {
  require bytes.size >= header_size

  bytes.load_le16(0) == 0
}

pub spec fn step_in(bytes: [u8]) -> F32 {
  require bytes.size >= header_size

  step_of(bytes.load_le16(0))
}

pub spec fn width_in(bytes: [u8], axis: Int) -> Int {
  require bytes.size >= header_size, 0 <= axis < 3

  width_of(bytes.load_le16(2), axis)
}
