import ./plan_text

const field = "a b c d\ne f g h"

fn drive(map: Str, corner: Corner, heading: Heading, pattern: Pattern) -> Text {
  plan = plan_text.read(map, :us).plan
  route = Route(plan, Driving { corner, heading, pattern })
  route.spots.filter_map(spot => plan.cells.get(spot)?.variety).join("")
}

test "a combine snakes from any corner" {
  expect drive(field, :bottom_left, :along_columns, :serpentine) == "eabfgcdh"
  expect drive(field, :bottom_right, :along_columns, :serpentine) == "hdcgfbae"
  expect drive(field, :top_left, :along_ranges, :serpentine) == "abcdhgfe"
  expect drive(field, :top_right, :along_ranges, :serpentine) == "dcbaefgh"
}

test "it can go the same way on each pass" {
  expect drive(field, :bottom_left, :along_columns, :one_way) == "eafbgchd"
  expect drive(field, :bottom_right, :along_ranges, :one_way) == "hgfedcba"
}

test "it can circle inward, over an even or an odd number of passes" {
  expect drive(field, :bottom_left, :along_columns, :circling) == "eadhfbcg"
  expect drive("a b c\nd e f", :top_right, :along_columns, :circling) == "cfdabe"
}

test "it doesn't stop in a gap, or turn for a column that isn't there" {
  expect drive("a,,b\n,,c\nd,,e", :bottom_left, :along_columns, :serpentine) == "dabce"
}
