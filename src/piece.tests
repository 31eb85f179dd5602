test "the distance between two curves is at least their gap, whichever part differs" {
  size = each(-3.0, 3.0)
  curve = each(
    Quartic { first: size },
    Quartic { first: 0.0, rise: size },
    Quartic { first: 0.0, bends: [size, 0.0, 0.0] },
    Quartic { first: 0.0, bends: [0.0, size, 0.0] },
    Quartic { first: 0.0, bends: [0.0, 0.0, size] },
  )

  distance = curve.distance_to(Quartic { first: 0.0 })
  expect every i in 0..=16 { curve.at(F64(i) / 16.0).abs() <= distance }
}
