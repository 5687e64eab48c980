fn distances(quantity: Quantity, value: F64) -> List<Micrometers> {
  [distance(quantity, value) else panic("the test's values are in range")]
}

fn are_close(quantity: Quantity, left: F64, right: F64) -> Bool {
  agree(distances(quantity, left), distances(quantity, right))
}

fn are_one_meridian(left: F64, right: F64) -> Bool {
  agree_up_to_turns(distances(:angle, left), distances(:angle, right))
}

test "the ways that programs round a number are harmless" {
  expect are_close(:unit_size, 0.0174532925199433, 0.01745329251994328)
  expect are_close(:unit_size, 0.3048006096012192, 0.304800609601219)
  expect are_close(:angle, 46.6666666667, 46.66666666666666)
  expect are_close(:flattening, 1.0 / 294.9786982, 1.0 / 294.9786982138982)
  expect are_close(:length, 18_500_000.0, 18_500_000.0001)
}

test "small changes that move a survey are not" {
  expect not are_close(:unit_size, 0.3048, 0.3048006096012192)
  expect not are_close(:angle, 46.666667, 46.66666666666666)
  expect not are_close(:scale, 0.9996, 0.9996000001)
  expect not are_close(:flattening, 1.0 / 298.257223563, 1.0 / 298.257222101)
  expect not are_close(:length, 18_500_000.0, 18_500_000.000102)
}

test "angles wrap around only where that's asked for" {
  expect are_one_meridian(105.0, -255.0)
  expect are_one_meridian(180.0, -180.0)
  expect are_one_meridian(-1e-10, 0.0)
  expect not are_one_meridian(105.0, -105.0)
  expect not are_close(:angle, 105.0, -255.0)
}

test "a value that a float can't compare has no distance" {
  expect distance(each(Quantity.all), each(1e300, F64.infinity(), F64.nan())) is none
  expect distance(:unit_size, each(0.0, -1.0)) is none
}

expect distance(:scale, 1.0) == true_scale

test "a value is found again from its distance" {
  (quantity, value) = (each(Quantity.all), each(0.3048, 0.9996, 1.0, 105.0))
  precision = if quantity is :length { 1e-6 } else { 1e-11 }
  expect value_of(quantity, distances(quantity, value)[0]).is_near(value, precision)
}
