// Tells whether a line of the list is still the same weighing, after the list's text was edited.
// Only the readings can say, and empty alleys all read alike.
import ./log { Weighing }

part proofs/edits

// Whether line `at` is where it was, though its reading may have been corrected.
pub fn has_stayed(before: [Weighing], after: [Weighing], at: Size) -> Bool {
  claim if result { at < before.size and at < after.size }
  claim if has_moved(before, after, at) { not result }
  claim if at < before.size and is_harmless(before, after, at) { result }

  if at >= before.size or at >= after.size { return false }
  if is_one_correction(before, after) { return true }
  end = next_unlike(before, at)
  if not follows_landmark(before, after, at) or next_unlike(after, at) != end { return false }
  if shares_tail(before, after, at) or shares_tail(after, before, at) { return false }
  if has_twin_risen(before, after, at, end) or has_twin_risen(after, before, at, end) {
    return false
  }

  proof has_not_moved_up(before, after, at, end)
  proof has_not_moved_up(after, before, at, end)
  true
}

// The ways in which a line is known to have gone from `at`. Moving down is moving up, undone.
pub spec fn has_moved(before: [Weighing], after: [Weighing], at: Size) -> Bool {
  has_moved_up(before, after, at)
    or has_moved_up(after, before, at)
    or has_moved_with_neighbor(before, after, at)
    or has_moved_with_block(before, after, at)
}

// Any number of lines in a row were deleted or added, starting at line `at` or above it.
spec fn has_moved_with_block(before: [Weighing], after: [Weighing], at: Size) -> Bool {
  lacks_block(after, before, at) or lacks_block(before, after, at)
}

spec fn lacks_block(short: [Weighing], long: [Weighing], at: Size) -> Bool {
  at < short.size < long.size and any start in 0..=at {
    short[..start] == long[..start] and short[start..] == long[start + long.size - short.size..]
  }
}

// Line `at`, or one above it, was deleted, and perhaps another was added further down to make up
// the number. If that changes just one line, it can't be told from a correction.
spec fn has_moved_up(before: [Weighing], after: [Weighing], at: Size) -> Bool {
  at < before.size and any deleted in 0..=at {
    after == without(before, deleted) or any added in at..after.size {
      without(after, added) == without(before, deleted) and not is_corrected(before, after)
    }
  }
}

// It's found any distance away, still under a line that reads like no other.
spec fn has_moved_with_neighbor(before: [Weighing], after: [Weighing], at: Size) -> Bool {
  0 < at < before.size and any now in 1..after.size {
    now != at
      and after[now] == before[at]
      and (every line in 0..before.size { (before[line] == before[at - 1]) == (line == at - 1) })
      and (every line in 0..after.size { (after[line] == before[at - 1]) == (line == now - 1) })
  }
}

// One reading was corrected, or all is as it was down to a later line that reads differently. But
// where lines repeat, a block that came or went further up can give the same list.
pub spec fn is_harmless(before: [Weighing], after: [Weighing], at: Size) -> Bool {
  if has_moved_with_block(before, after, at) { return false }
  is_corrected(before, after) or any later in at + 1..min(before.size, after.size) {
    before[later] != before[at] and before[..later + 1] == after[..later + 1]
  }
}

spec fn is_corrected(before: [Weighing], after: [Weighing]) -> Bool {
  before.size == after.size and any line in 0..before.size {
    every other in 0..before.size { other == line or before[other] == after[other] }
  }
}

spec fn without(weighings: [Weighing], line: Int) -> [Weighing] {
  require 0 <= line < weighings.size

  weighings[..line] + weighings[line + 1..]
}

fn is_one_correction(before: [Weighing], after: [Weighing]) -> Bool {
  claim if before.size > 0 { result == is_corrected(before, after) }

  if before.size != after.size { return false }
  for line in 0..before.size {
    if before[line] != after[line] { return before[line + 1..] == after[line + 1..] }
  }

  true
}

// Whether unchanged lines lead down to line `at` from the top of the list. If the list has kept its
// length, they can start from a landmark instead.
fn follows_landmark(before: [Weighing], after: [Weighing], at: Size) -> Bool {
  require at < before.size and at < after.size

  claim if result { is_anchored(before, after, at) }
  claim if before[..at + 1] == after[..at + 1] { result }

  for line in reverse 0..at + 1 {
    if before.size == after.size and is_landmark(before, after, line) { return true }
    if before[line] != after[line] { return false }
  }

  true
}

// A line can't have moved if its old reading is nowhere else now, and its new one was nowhere else.
fn is_landmark(before: [Weighing], after: [Weighing], line: Size) -> Bool {
  not is_elsewhere(before[line], after, line) and not is_elsewhere(after[line], before, line)
}

fn is_elsewhere(reading: Weighing, weighings: [Weighing], line: Size) -> Bool {
  weighings[..line].has(reading) or weighings[line + 1..].has(reading)
}

// Whether the shorter list, from line `at` on, is just the end of the longer.
fn shares_tail(short: [Weighing], long: [Weighing], at: Size) -> Bool {
  require at < short.size

  short.size < long.size and short[at..] == long[at + long.size - short.size..]
}

// Whether line `at`'s run now ends at a line that used to follow one of its twins, further down.
fn has_twin_risen(before: [Weighing], after: [Weighing], at: Size, end: Int) -> Bool {
  require at < end <= before.size

  claim if result { before.get(end) != after.get(end) }

  if before.get(end) == after.get(end) { return false }
  for line in end + 1..before.size {
    if before[line - 1] == before[at] and after.get(end) == before[line] { return true }
  }

  false
}

// Where a run of lines that read alike ends. If it grows or shrinks, any of them may have moved.
fn next_unlike(weighings: [Weighing], at: Size) -> Int {
  require at < weighings.size

  claim is_end_of_run(result, weighings, at)

  var line = at + 1
  while line < weighings.size and weighings[line] == weighings[at] { line += 1 }
  line
}
