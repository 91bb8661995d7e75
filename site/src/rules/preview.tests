test "only the weight's own heading says what the log's units are" {
  text = "Test weight (kg/hl),Weight (lb),Moisture\n72,24,18"
  expect of_log(text, :us).is_usable and not of_log(text, :metric).is_usable
}

test "a plan in meters isn't read as feet, but a variety can have any name" {
  text = "range,column,variety,length (m)\n1,1,A,5"
  expect of_plan(text, :us).message == "Its headings say m, so change the units below."
  expect of_plan(text, :metric).is_usable and of_plan("M 12,KG 4", :us).is_usable
}
