test "a drawing gets the largest usual scale that fits" {
  paper = Area { left: 0.0, right: 100.0, low: 0.0, high: 100.0 }
  expect scale_to_fit(Area { ..paper, right: 2000.0 }, paper) == 20
  expect scale_to_fit(Area { ..paper, high: 2001.0 }, paper) == 25
  expect scale_to_fit(Area { ..paper, right: 100_000.0 }, paper) == 1000
}
