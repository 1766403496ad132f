// When a lesson builds each of its models, how long they stand, and which stages are reactions. A
// stage begins by taking apart the models whose `until` was the stage before, and then builds its
// own.
import json { Json }
import ./supply { Copies, Stage }

// The models are built in `stage`, and `until` is the last stage in which they stand.
pub data Entry is Json { card: Int, copies: Copies, stage: Stage, until: Stage }

// An entry as an author sends it.
pub data NewEntry { card: Int, copies: Copies = 1, stage: Stage = 1, until: Stage? }
pub NewEntry is Json { null_is_none = false }

pub fn NewEntry.with_defaults(self) -> Entry {
  Entry { card: @card, copies: @copies, stage: @stage, until: @until else @stage }
}

pub type Flaw =
  | builds_nothing(stage: Int)
  | ends_before_built(until: Int, stage: Int)
  | ends_after_last(until: Int, last: Int)
  | reaction_twice(stage: Int)
  | reaction_first
  | reaction_after_last(stage: Int, last: Int)

// Only a Schedule can be saved, so even a draft keeps these rules.
pub type Schedule { pub readonly entries: List<Entry>, pub readonly reactions: List<Stage> }
  claim stages_are_valid(@entries) and reactions_are_valid(@entries, @reactions)
  claim @reactions.is_sorted()

spec fn is_built_in(entries: [Entry], stage: Int) -> Bool {
  any entry in entries { entry.stage == stage }
}

// Something is built in every stage that a model stands in, and in every earlier one.
spec fn stages_are_valid(entries: [Entry]) -> Bool {
  every entry in entries {
    entry.stage <= entry.until and every stage in 1..=entry.until { is_built_in(entries, stage) }
  }
}

spec fn reactions_are_valid(entries: [Entry], reactions: [Stage]) -> Bool {
  every stage in reactions {
    stage > 1 and is_built_in(entries, stage) and reactions.count(other => other == stage) == 1
  }
}

pub fn Schedule.new(take entries: List<Entry>, reactions: [Stage]) -> Schedule fails Flaw {
  claim succeeds == (stages_are_valid(entries) and reactions_are_valid(entries, reactions))
  claim if succeeds {
    result.entries == entries and is_permutation(result.reactions, reactions)
  }

  last = entries.map(entry => Int(entry.stage)).max() else 0
  for stage in 1..=last {
    if not entries.any(entry => entry.stage == stage) { fail :builds_nothing(stage) }
  }

  for entry in entries {
    if entry.until < entry.stage { fail :ends_before_built(entry.until, entry.stage) }
    if entry.until > last { fail :ends_after_last(entry.until, last) }
  }

  for stage in reactions {
    if stage == 1 { fail :reaction_first }
    if stage > last { fail :reaction_after_last(stage, last) }
    if reactions.count(other => other == stage) > 1 { fail :reaction_twice(stage) }
  }

  Schedule { entries, reactions: reactions.sorted() }
}
