// Why a line that follows a landmark, in a run that ends where it did, can't have moved by one.
part of edits

spec fn is_anchored(before: [Weighing], after: [Weighing], at: Size) -> Bool {
  at < before.size
    and at < after.size
    and ((every line in 0..=at { before[line] == after[line] })
      or (before.size == after.size and any mark in 0..=at {
        (every line in mark + 1..=at { before[line] == after[line] })
          and every other in 0..before.size {
            other == mark or (before[mark] != after[other] and after[mark] != before[other])
          }
      }))
}

spec fn is_end_of_run(end: Int, weighings: [Weighing], at: Size) -> Bool {
  at < end <= weighings.size
    and (end == weighings.size or weighings[end] != weighings[at])
    and every line in at..end { weighings[line] == weighings[at] }
}

// A line that moves up and still reads alike is in a run, which would then end a line sooner.
proof fn has_not_moved_up(before: [Weighing], after: [Weighing], at: Size, end: Int) {
  require is_anchored(before, after, at)
  require is_end_of_run(end, before, at) and is_end_of_run(end, after, at)

  claim not has_moved_up(before, after, at)
}
