// Why a line that follows a landmark, in a run that ends where it did, can't have moved by one.
part of edits

spec fn is_anchored(before: [Weighing], after: [Weighing], at: Size) -> Bool {
  at < before.size
    and at < after.size
    and ((every line in 0..=at { before[line] == after[line] })
      or (before.size == after.size and any mark in 0..=at {
        (every line in mark + 1..=at { before[line] == after[line] })
          and every other in 0..before.size {
            other == mark or (before[mark] != after[other] and after[mark] != before[other])
          }
      }))
}

spec fn is_end_of_run(end: Int, weighings: [Weighing], at: Size) -> Bool {
  at < end <= weighings.size
    and (end == weighings.size or weighings[end] != weighings[at])
    and every line in at..end { weighings[line] == weighings[at] }
}

proof fn has_not_moved_up(before: [Weighing], after: [Weighing], at: Size, end: Int) {
  require is_anchored(before, after, at)
  require is_end_of_run(end, before, at) and is_end_of_run(end, after, at)

  claim not has_moved_up(before, after, at)

  prove every deleted in 0..=at { after != without(before, deleted) } by {
    if after == without(before, deleted) {
      prove after[at] == before[at + 1] and after[end - 1] == before[end]
    }
  }

  prove every deleted in 0..=at {
    every added in at..after.size {
      if without(after, added) == without(before, deleted) { is_corrected(before, after) }
    }
  } by {
    is_only_correction(before, after, at, end, deleted, added)
  }
}

proof fn is_only_correction(
  before: [Weighing],
  after: [Weighing],
  at: Size,
  end: Int,
  deleted: Int,
  added: Int,
) {
  require is_anchored(before, after, at)
  require is_end_of_run(end, before, at) and is_end_of_run(end, after, at)
  require 0 <= deleted <= at <= added < after.size
  require without(after, added) == without(before, deleted)

  claim is_corrected(before, after)

  prove before.size == after.size
  prove every line in 0..deleted { after[line] == before[line] } by {
    prove without(after, added)[line] == without(before, deleted)[line]
  }

  prove every line in deleted..added { after[line] == before[line + 1] } by {
    prove without(after, added)[line] == without(before, deleted)[line]
  }

  prove every line in added + 1..after.size { after[line] == before[line] } by {
    prove without(after, added)[line - 1] == without(before, deleted)[line - 1]
  }

  if deleted < added {
    prove after[added - 1] == before[added]
    prove every line in deleted..=at { before[line] == after[line] }
    if end <= added { prove after[end - 1] == before[end] }
    prove added < end
  }

  prove every line in 0..before.size { line == added or before[line] == after[line] }
}
