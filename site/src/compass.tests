test "a needle reads as the direction within 22.5 degrees of it" {
  for degrees in 0..360 {
    expect Int(reading(Vector.toward(F64(degrees)))) == (degrees + 22) / 45 % 8
  }
}

test "the boundary between two directions is halfway" {
  expect reading(Vector.toward(22.499)) == :north
  expect reading(Vector.toward(22.501)) == :northeast
  expect reading(Vector.toward(337.499)) == :northwest
  expect reading(Vector.toward(337.501)) == :north
}

test "a tie has one reading" { expect reading(Vector {}) == :north }

test "only a needle that reads exactly as pictured, in its own place, is a match" {
  result = score([:north, :east, :south, :west], [:north, :northeast, :west, :east])
  expect result == Score { matches: 1, total: 4 }
  expect not result.is_perfect()
  expect score([:south, :west], [:south, :west]).is_perfect()
}
