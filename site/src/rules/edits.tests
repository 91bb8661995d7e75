import ./log { Weight }

type Few = Int where 0 <= it <= 9

// Each line has a number of its own, which the page never sees.
data Numbered { number: Int, is_alley: Bool }

fn readings(lines: [Numbered]) -> List<Weighing> {
  lines.map(line => Weighing {
    weight: if line.is_alley { 0 } else { Weight.units(1000 + line.number) },
    moisture: none,
  })
}

fn numbered(alleys: [Bool], first: Int = 0) -> List<Numbered> {
  List.filled_by(alleys.size, index => Numbered { number: first + index, is_alley: alleys[index] })
}

test "an alley that moved with the plot above it hasn't stayed, however many lines came and went" (
  alleys: List<Bool>,
  changes: List<(Few, Few, Bool)>,
) {
  before = numbered(alleys + [false, true, false, true])
  var after = copy before
  for index, (deleted, added, is_alley) in changes {
    after.remove(deleted % after.size)
    after.insert(added % (after.size + 1), Numbered { number: before.size + index, is_alley })
  }

  for at in 1..before.size {
    now = after.find(before[at]) else continue
    if not before[at - 1].is_alley and after.get(now - 1) == before[at - 1] {
      is_found = has_stayed(readings(before), readings(after), at)
      if now != at { expect not is_found }
      if now == at and not before[at].is_alley { expect is_found }
    }
  }
}

test "no line that's deleted or pushed down with others has stayed, whatever changes further on" (
  alleys: List<Bool>,
  span: (Few, Few),
  added: List<Bool>,
) {
  long = numbered([false] + alleys + [true, false])
  (from, to) = (span.0 % (long.size - 1), long.size - 1 - span.1 % (long.size - 1))
  if from >= to { return }
  short = long[..from] + long[to..] + numbered(added, first: long.size)

  // With the length kept, this can read just like a corrected line.
  if short.size == long.size { return }
  for at in from..long.size {
    expect not has_stayed(readings(long), readings(short), at)
    expect not has_stayed(readings(short), readings(long), at)
  }
}

test "every line stays through any number of corrections to the plots' weights" (
  lines: List<(Bool, Bool)>,
) {
  before = numbered(lines.map(((is_alley, _)) => is_alley))
  var after = copy before
  for index, (_, is_corrected) in lines {
    if is_corrected { after[index].number += lines.size }
  }

  for at in 0..lines.size { expect has_stayed(readings(before), readings(after), at) }
}

test "a last line stays when more are added, unless the next reads just like it" {
  before = numbered([false, true])
  expect has_stayed(readings(before), readings(before + numbered([false], first: 2)), 1)
  expect not has_stayed(readings(before), readings(before + numbered([true], first: 2)), 1)
}
