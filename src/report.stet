// The text that a run prints.
import io
import ./coverage { Coverage }
import ./machines { Slot, Time }
import ./max_seconds
import ./plan { KeptPick, Plan }
import ./seconds { Seconds, seconds_text }
import ./suite { Suite, Test }
import ./timetable { Refusal, Timetable, max_nights }

// One line for each test that stays: its name, its seconds and its reason, with tabs between them.
pub fn list(suite: Suite, plan: Plan) -> Text {
  claim result
    == plan.required.flat_map(test_index => row(suite, test_index, "required").bytes)
      + plan.picked.flat_map(pick => row(suite, pick.test_index, reason(pick)).bytes)

  var text = ""
  for list_index in 0..plan.required.size + plan.picked.size {
    spec required = plan.required[..min(list_index, plan.required.size)]
    spec picked = plan.picked[..list_index - required.size]

    invariant text
      == required.flat_map(test_index => row(suite, test_index, "required").bytes)
        + picked.flat_map(pick => row(suite, pick.test_index, reason(pick)).bytes)

    text.add(row_at(suite, plan, list_index))
  }

  text
}

pub fn summary(suite: Suite, plan: Plan) -> Text {
  kept = plan.test_indexes()
  kept_time = kept.sum(test_index => nanoseconds(suite.tests[test_index]))
  full_time = suite.tests.sum(each => nanoseconds(each))

  "kept {kept.size.with_commas()} of {suite.tests.size.with_noun("test")}, "
    + "{seconds_text(kept_time)} of {seconds_text(full_time)} seconds, "
    + "reaching {plan.checkpoint_count.with_noun("checkpoint")}; "
    + "removed {plan.removed_count.with_noun("redundant pick")}"
}

// Counts the list's tests that take longer than the limit. It's none if there are none.
pub fn over_limit(suite: Suite, plan: Plan, limit: Seconds?) -> Text? {
  over =
    plan.test_indexes().filter(test_index => max_seconds.is_over(suite.tests[test_index], limit))
  longest = try over.map(test_index => nanoseconds(suite.tests[test_index])).max()
  required_count = over.count(test_index => suite.tests[test_index].is_required)

  "over --max-seconds: {required_count.with_noun("required test")} and "
    + "{(over.size - required_count).with_noun("pick")}; "
    + "the longest takes {seconds_text(longest)} seconds"
}

// Passes the rows to `add` a night at a time, since every night repeats the required tests.
pub fn timetable(suite: Suite, plan: Plan, planned: Timetable, add: fn([u8]) fails io.Error) {
  required = slot_rows(suite, plan, planned.required)
  for night, picks in planned.nights {
    add(night_text(night + 1, required, slot_rows(suite, plan, picks)))
  }
}

// One line for each night.
pub fn night_summaries(planned: Timetable, coverages: [Coverage]) -> List<Text> {
  required_end = last_end(planned.required)
  List.filled_by(planned.nights.size, night => {
    picks = planned.nights[night]
    "night {night + 1}: {(planned.required.size + picks.size).with_noun("test")}, "
      + "ends at {seconds_text(max(required_end, last_end(picks)))} seconds, "
      + "reaches {coverages[night].reached.with_noun("checkpoint")}, "
      + "{coverages[night].unreached.with_commas()} still unreached"
  })
}

pub fn refusal(suite: Suite, plan: Plan, why: Refusal) -> Text {
  match why {
    :does_not_fit(list_index, end) => {
      name = suite.names.at(plan.test_indexes()[list_index])
      "\"{name}\" does not fit in a night: it would end at {seconds_text(end)} seconds"
    }
    :too_many_nights => "the timetable would take more than {max_nights} nights"
  }
}

// A row of the timetable, without its night.
data SlotRow { machine: Int, text: Text }

// They go by machine, and then in the slots' order.
fn slot_rows(suite: Suite, plan: Plan, slots: [Slot]) -> List<SlotRow> {
  slots.sorted_by(slot => slot.machine).map(slot => SlotRow {
    machine: slot.machine,
    text: "{slot.machine}\t{seconds_text(slot.start)}\t{row_at(suite, plan, slot.list_index)}",
  })
}

// Merges the rows by machine. On each one, the required tests come first.
fn night_text(number: Int, required: [SlotRow], picks: [SlotRow]) -> Text {
  prefix = "{number}\t"
  var text = "", next_required = 0, next_pick = 0
  while next_required < required.size or next_pick < picks.size {
    text.add(prefix)
    if next_pick == picks.size
        or next_required < required.size
          and required[next_required].machine <= picks[next_pick].machine {
      text.add(required[next_required].text)
      next_required += 1
    } else {
      text.add(picks[next_pick].text)
      next_pick += 1
    }
  }

  text
}

fn last_end(slots: [Slot]) -> Time { slots.map(slot => slot.end).max() else 0 }

// Returns one of the list's rows, which a timetable prints too.
fn row_at(suite: Suite, plan: Plan, list_index: Size) -> Text {
  if list_index < plan.required.size { return row(suite, plan.required[list_index], "required") }
  pick = plan.picked[list_index - plan.required.size]
  row(suite, pick.test_index, reason(pick))
}

fn row(suite: Suite, test_index: Int, why: Str) -> Text {
  "{suite.names.at(test_index)}\t{seconds_text(nanoseconds(suite.tests[test_index]))}\t{why}\n"
}

fn reason(pick: KeptPick) -> Text {
  others = if pick.only_by.count > 1 { " and {pick.only_by.count - 1} more" } else { "" }
  "pick {pick.number} added {pick.gain}; only it reaches checkpoint {pick.only_by.lowest}{others}"
}

// A total of durations may not fit in an Int.
fn nanoseconds(each: Test) -> i128 { each.duration.units }
