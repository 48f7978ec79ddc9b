// Reports what became of each expression, for a tool that shows it to an artist.

part of block

pub data Storage {
  // How many patches the expression uses. It's 0 if the whole expression was negligible.
  patch_count: Int = 0,
  // How many of those are stored once for both sides of the face.
  shared_count: Int = 0,
  // The expression with which it shares more than half of its patches. A symmetric expression is
  // its own mirror.
  mirror: Int? = none,
}

// Returns an entry for each expression.
pub fn Block.storage(self) -> List<Storage> {
  var report = List.filled(@layout.expression_count, Storage {})
  var shared_between = Map<(Int, Int), Int>()
  for _, users in @users_by_patch() {
    for index, expression in users {
      report[expression].patch_count += 1
      if users.size == 2 {
        report[expression].shared_count += 1
        shared_between.increment((expression, users[1 - index]))
      }
    }
  }

  for (expression, partner), count in shared_between {
    if 2 * count > report[expression].patch_count { report[expression].mirror = partner }
  }

  report
}

// Returns the expression of each reference, grouped by the patch's offset.
fn Block.users_by_patch(self) -> Map<Int, List<Int>> {
  var users = Map<Int, List<Int>>(), reference_at = @layout.references_at()
  for index in 0..@layout.mask_words() * @layout.tile_count {
    var mask = @bytes.load_le64(@layout.masks_at() + 8 * index)
    for _ in 0..mask.count_ones() {
      expression = 64 * (index % @layout.mask_words()) + mask.trailing_zeros()
      users.get_or_insert(patch_offset(@bytes.load_le32(reference_at)), []).push(expression)
      mask &= mask - 1
      reference_at += 4
    }
  }

  users
}
