test "with no pins, equal counts are laid in order" {
  expect align([none, none], 2).places == [:settled(0), :settled(1)]
}

test "a load too few or too many holds back the whole harvest" {
  expect align([none, none], 1).places == [:held(0), :held(none)]
  expect align([none, none], 3).places == [:held(0), :held(1)]
}

test "only the stretch whose counts disagree is held back" {
  places = align([none, 1, none, none, 3, none], 5).places
  expect places == [:settled(0), :settled(1), :held(2), :held(none), :settled(3), :settled(4)]
}

test "spare loads between two neighboring pins are reported" {
  held = align([0, 2], 3).stretches.filter(stretch => stretch.is_held())
  expect held.map(stretch => (stretch.stop_count(), stretch.load_count())) == [(0, 1)]
}

test "crossed pins stay put, and what's round them is held back though its counts agree" {
  // Counting alone would give load 1 to the second stop, and to the last.
  places = align([none, none, 2, 0, none, none], 3).places
  expect places == [:held(none), :held(none), :settled(2), :settled(0), :held(none), :held(none)]
}

test "an empty field or an empty log" {
  expect align([], 2).places == []
  expect align([none], 0).places == [:held(none)]
}
