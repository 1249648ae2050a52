// The text that a run prints.
import ./plan { KeptPick, Plan }
import ./suite { Suite, Test }

// One line for each test that stays: its name, its seconds and its reason, with tabs between them.
pub fn list(suite: Suite, plan: Plan) -> Text {
  claim result
    == plan.required.flat_map(test_index => row(suite, test_index, "required").bytes)
      + plan.picked.flat_map(pick => row(suite, pick.test_index, reason(pick)).bytes)

  var text = ""
  for test_index in plan.required { text.add(row(suite, test_index, "required")) }
  for pick in plan.picked { text.add(row(suite, pick.test_index, reason(pick))) }
  text
}

pub fn summary(suite: Suite, plan: Plan) -> Text {
  kept = plan.test_indexes()
  kept_time = kept.sum(test_index => nanoseconds(suite.tests[test_index]))
  full_time = suite.tests.sum(each => nanoseconds(each))

  "kept {kept.size.with_commas()} of {suite.tests.size.with_noun("test")}, "
    + "{seconds_text(kept_time)} of {seconds_text(full_time)} seconds, "
    + "reaching {plan.checkpoint_count.with_noun("checkpoint")}; "
    + "removed {plan.removed_count.with_noun("redundant pick")}"
}

fn row(suite: Suite, test_index: Int, why: Str) -> Text {
  "{suite.names.at(test_index)}\t{seconds_text(nanoseconds(suite.tests[test_index]))}\t{why}\n"
}

fn reason(pick: KeptPick) -> Text {
  others = if pick.only_by.count > 1 { " and {pick.only_by.count - 1} more" } else { "" }
  "pick {pick.number} added {pick.gain}; only it reaches checkpoint {pick.only_by.lowest}{others}"
}

// A total of durations may not fit in an Int.
fn nanoseconds(each: Test) -> i128 { each.duration.units }

fn seconds_text(total_nanoseconds: i128) -> Text {
  billion = 1_000_000_000
  fraction = Int(total_nanoseconds % billion)
  "{total_nanoseconds / billion}.{fraction.zero_pad(9)}".without_trailing_zeros()
}
