test "few enough places are all taken" (size: u8, more: u8) {
  expect spread(size, Int(size) + more) == List.filled_by(size, i => Size(i))
}

test "each stretch has a place, however large it is" {
  stretch = each(1, 30, 1 << 45)
  for i, place in spread(2048 * stretch, 2048) { expect place / stretch == i }
}

test "no part of a row is favored, even if the stretches aren't whole" {
  row = each(2, 3, 4, 8)
  places = spread(each(6000, 8000, 10_000, 4000 << 12), 4000)
  for column in 0..row {
    expect 3500 < row * places.count(place => place % row == column) < 4500
  }
}
