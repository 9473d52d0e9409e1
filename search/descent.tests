test "it follows a crease that no single number can" {
  [x, y] = minimize([each(-3.0, 0.4, 7.0), 2.1], 0.1, ([a, b]) => {
    across = 10.0 * (a - b).sign()
    along = 2.0 * (a + b - 2.0)
    Slope {
      value: 1.0 + 10.0 * (a - b).abs() + (a + b - 2.0).powi(2),
      gradient: [along + across, along - across],
    }
  })

  expect (x - 1.0).abs() < 1e-5 and (y - 1.0).abs() < 1e-5
}

test "it stays put on level ground, and keeps out of where the function has no value" {
  expect minimize([3.0], 0.1, _ => Slope { value: 1.0, gradient: [0.0] }) == [3.0]
  [x] = minimize([1.0], 10.0, ([a]) => Slope { value: a.sqrt(), gradient: [0.5 / a.sqrt()] })
  expect 0.0 <= x < 0.01
}
