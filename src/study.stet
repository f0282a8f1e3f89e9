// The design of the experiment, as the lab wrote it in study.json.
import json { Json }

pub data Study {
  versions: Names,
  booths: Names,
  trials: Positive,
  allowed_failed_checks: Size = 0,
  abandoned_after_seconds: Positive = 600,
  planned_per_version: Positive? = none,  // With no plan, assignments never stop.
}

pub Study is Json { null_is_none = false }

pub type Positive = Int where it >= 1

// A booth's name becomes a file name, and both kinds of name are written in CSV cells. The rule is
// on the list and not its items, so that any text from a trial file can be looked up in it.
pub type Names = List<Text>
  where it.size > 0 and not has_repeat(it) and it.all(is_name),
    "must be one or more different names, made of letters, digits, - and _"

fn is_name(text: Str) -> Bool {
  text.size > 0 and text.bytes.all(b => b.is_letter() or b.is_digit() or b is '-' | '_')
}

fn has_repeat(names: [Text]) -> Bool { names.any(name => names.count(other => other == name) > 1) }

// Refuses unknown fields, so that a misspelled rule isn't silently left out.
pub fn parse(source: [u8]) -> Study { json.decode_strict<Study>(source) }

// How long an unfinished session may go without a new row, and still be running.
pub fn Study.patience(self) -> Duration { Duration.from_seconds(@abandoned_after_seconds) }
