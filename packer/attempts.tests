import ../mesh/input { Miss }

const miss = Miss { combination: 0, vertex: 0, distance: 1.0 }
const fading: List<Combination> = [[1.0, 0.0], [1.0, -0.25]]

test "a miss or too large a block is tried again with less skipping, until there's none" {
  failure = each(PackError.too_large, PackError.tolerance_missed(miss))
  expect Attempt.skip_a_quarter.next(failure, fading, 0.5) == :skip_at_no_loss
  expect Attempt.skip_at_no_loss.next(failure, fading, 0.5) == :skip_nothing
  expect each(Attempt.all).next(failure, fading, 0.0) is none
}

test "a miss is final if no weight was skipped" {
  expect Attempt.skip_a_quarter.next(:tolerance_missed(miss), fading, 0.25) is none
}

test "too large a block is tried again even if no weight was skipped, since a cutoff takes room" {
  expect Attempt.skip_a_quarter.next(:too_large, fading, 0.25) == :skip_at_no_loss
}

test "a pin that moves is final, whatever was skipped" {
  expect each(Attempt.all).next(:pinned_vertex_moves(miss), fading, 0.5) is none
}
