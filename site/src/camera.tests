test "pointing at a notch aims at it" {
  aim = 5 * each(0..=88)
  expect aim_at(project(F64(aim), 40.0).x) == aim
}

expect aim_at(-50.0) == 0 and aim_at(300.0) == 220 and aim_at(900.0) == 440
