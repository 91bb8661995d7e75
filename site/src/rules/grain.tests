const plot = Cell { kind: :plot, name: "101" }

test "a bushel on a 200th of an acre is 200 bushels an acre" {
  expect Settings { length: 43.56, width: 5 }.yield_of(plot, 56, 15.5) == 200
}

test "wet grain shrinks to the standard moisture, and dry grain swells to it" {
  settings = Settings { units: :metric, length: 5, width: 2, standard_moisture: 20 }
  expect settings.yield_of(plot, 12, 30.0) == 10.5
  expect settings.yield_of(plot, 12, 10.0) == 13.5
}

test "a plot's own size takes the place of the usual one" {
  settings = Settings { length: 20, width: 5 }
  expect settings.area_of(Cell { ..plot, length: 10 }) == 50.0
  expect settings.area_of(Cell { ..plot, width: 10 }) == 200.0
  expect settings.area_of(Cell { ..plot, length: 10, area: 42 }) == 42.0
}

test "joined weighings add their weights, and weight their moistures" {
  parts = [Weighing { weight: 30, moisture: 20 }, Weighing { weight: 10, moisture: 16 }]
  expect combine(parts) == Grain { weight: 40, moisture: 19.0 }
  expect combine([parts[0], Weighing { weight: 2, moisture: none }])
    == Grain { weight: 32, moisture: 20.0 }
  expect combine([parts[0], Weighing { weight: none, moisture: 16 }]) is none
}

test "nothing is anything under the least weight" {
  expect Settings {}.is_nothing(0.999) and Settings {}.is_nothing(-0.2)
  expect not Settings {}.is_nothing(1)
}
