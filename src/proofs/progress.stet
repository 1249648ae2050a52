part of progress

proof fn remainder_is_counted(progress: Progress, patches: Patches, test_index: Int) {
  require progress.is_remainder(patches, test_index)

  spec reached = progress.reached
  claim count_positions(position => patches.has(position) and not reached.has(position))
    == progress.true_gain(test_index)

  unfold progress.is_remainder(patches, test_index)
  suite.gain_is_counted(
    progress.suite,
    tests_of(progress.picks),
    test_index,
    position => patches.has(position) and not reached.has(position),
  )
}

proof fn pick_is_right(progress: Progress, pick: Pick) {
  spec (entries, picks) = (progress.suite.entries(), progress.picks)

  require rules.is_next_pick(entries, tests_of(picks), pick.test_index),
    pick.gain == progress.true_gain(pick.test_index)

  claim tests_of(picks + [pick]) == tests_of(picks) + [Int(pick.test_index)]
  claim are_right(entries, picks + [pick])

  unfold are_right(entries, picks)
  prove tests_of(picks + [pick]) == tests_of(picks) + [Int(pick.test_index)]
  prove every i in 0..picks.size + 1 { tests_of(picks + [pick])[..i] == tests_of(picks)[..i] }
  prove tests_of(picks)[..picks.size] == tests_of(picks)
}
