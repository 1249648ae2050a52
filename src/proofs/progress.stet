// Why a remainder counts as its whole test does, and a pick keeps the earlier ones right.
part of progress

proof fn remainder_is_counted(progress: Progress, patches: Patches, test_index: Int) {
  require progress.is_remainder(patches, test_index), not progress.is_over(test_index)

  spec reached = progress.reached
  claim count_positions(position => patches.has(position) and not reached.has(position))
    == progress.gain_within_limit(test_index)

  suite.gain_is_counted(
    progress.suite,
    tests_of(progress.picks),
    test_index,
    position => patches.has(position) and not reached.has(position),
  )
}

proof fn pick_is_right(progress: Progress, pick: Pick) {
  spec (entries, picks) = (progress.suite.entries(), progress.picks)

  require rules.is_next_pick(entries, progress.limit.given, tests_of(picks), pick.test_index),
    pick.gain == progress.gain_within_limit(pick.test_index)

  claim tests_of(picks + [pick]) == tests_of(picks) + [Int(pick.test_index)]
  claim are_right(entries, progress.limit.given, picks + [pick])
}
