fn meaning(heading: Str) -> Text {
  [column] = columns_in(Row { line: 1, cells: [heading] }, :us) else return "no size"
  "{column.dimension.name} by the {column.unit.name}"
}

test meaning {
  "Length"                  => "length by the foot"
  `"length"`                => "length by the foot"
  "plot_length_ft (feet)"   => "length by the foot"
  "HARVESTED WIDTH, INCHES" => "width by the inch"
  `Width (")`               => "width by the inch"
  "Length (meters)"         => "length by the meter"
  "Area (sq)"               => "area by the square_foot"
  "Area harvested (ha)"     => "area by the hectare"
}

test "any other heading gives no size" {
  heading = each(
    "Ear length",
    "Row width",
    "Length (cm)",
    "Length in feet",
    "Length (ft/m)",
    "Length (acres)",
    "Area (sq in)",
    "Length x width",
    "Length width",
    "Area 2",
    "Area ID",
    "Harvested area (%)",
    "Plot",
    "Acres",
    "",
  )
  expect meaning(heading) == "no size"
}
