// Parses one line of a suite: NAME SECONDS [required] CHECKPOINT...
import ./bitmap { Checkpoint }
import ./score { Seconds, SignedSeconds }
import ./suite { Test }

pub type Problem = bad_name(Text) | no_duration | bad_duration(Text) | bad_checkpoint(Text)

pub fn Problem.message(self) -> Text {
  match self {
    :bad_name(name) => "the name \"{name}\" isn't printable UTF-8"
    :no_duration => "the name has no duration after it"
    :bad_duration(field) =>
      "\"{field}\" isn't a duration: expected seconds from 0 to 9.2e9, with up to 9 decimal places"
    :bad_checkpoint(field) =>
      "\"{field}\" isn't a checkpoint: expected a whole number from 0 to {u64.max_value()}"
  }
}

const blanks = ascii_set(" \t")

// A damaged file can have a field of any length, so a message quotes only its start.
const max_quoted_bytes = 60

// Returns none for a blank line or a comment.
pub fn parse(line: [u8]) -> Test? {
  (name_field, after_name) = next_field(line)
  if name_field.is_empty() or name_field.starts_with("#") { return none }
  name = parse_name(name_field) else fail Problem.bad_name(excerpt(name_field))

  (duration_field, after_duration) = next_field(after_name)
  if duration_field.is_empty() { fail Problem.no_duration }
  duration = parse_duration(duration_field) else fail Problem.bad_duration(excerpt(duration_field))

  (flag, after_flag) = next_field(after_duration)
  is_required = flag == "required".bytes
  checkpoints = parse_checkpoints(if is_required { after_flag } else { after_duration })
  Test { name, duration, is_required, words: bitmap.words_of(checkpoints) }
}

// Returns the first field, which is empty if there's none, and all that follows it.
fn next_field(text: [u8]) -> ([u8], [u8]) {
  rest = text[text.skip(0, blanks)..]
  end = rest.find_in_or_end(blanks)
  (rest[..end], rest[end..])
}

// A name is printed as it is, so it can't hold anything that would garble the list.
fn parse_name(field: [u8]) -> Str? {
  name = try field.utf8()
  if name.chars.any(c => c.is_unsafe_to_print()) { none } else { name }
}

fn parse_duration(field: [u8]) -> Seconds? { Seconds.of(try SignedSeconds.read(try field.utf8())) }

fn parse_checkpoints(text: [u8]) -> List<Checkpoint> {
  text.split_in(blanks)
    .filter(field => not field.is_empty())
    .map(field => field.parse_digits_u64(10) else fail Problem.bad_checkpoint(excerpt(field)))
}

fn excerpt(field: [u8]) -> Text {
  if field.size <= max_quoted_bytes { return field.utf8_lossy() }
  field[..max_quoted_bytes].trim_partial_char().utf8_lossy() + "..."
}
