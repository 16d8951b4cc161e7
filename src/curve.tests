const bent: Curve = [
  Point { outdoor_c: -20, supply_c: 110 },
  Point { outdoor_c: -5, supply_c: 90 },
  Point { outdoor_c: 15, supply_c: 70 },
]

test "a curve passes through its points" {
  for point in bent { expect need_at(bent, point.outdoor_c) == point.supply_c }
}

test "between points, the need is on the line, rounded up" {
  expect need_at(bent, 5) == 80
  expect need_at(bent, -10) == 96.67
  expect need_at(bent, -15) == 103.34
}

test "past either end, the need stays level" {
  expect need_at(bent, -40) == 110
  expect need_at(bent, 30) == 70
}

test "a single point is a constant need" (outdoor: Celsius) {
  expect need_at([Point { outdoor_c: 0, supply_c: 65 }], outdoor) == 65
}

test "on a falling curve, colder weather never needs less" (a: Celsius, b: Celsius) {
  expect need_at(bent, min(a, b)) >= need_at(bent, max(a, b))
}

test "the widest curve doesn't overflow" (outdoor: Celsius) {
  widest: Curve = [
    Point { outdoor_c: -1000, supply_c: 1000 },
    Point { outdoor_c: 1000, supply_c: -1000 },
  ]
  expect need_at(widest, outdoor) == -outdoor
}
