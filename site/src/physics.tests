// Brings the wall forward to `reach`, two units a tick, and then leaves time for the disks to stop.
fn pushed(take disks: List<Disk>, reach: F64) -> List<Disk> {
  for tick in 0..120 { disks = slide(disks, min(F64(tick) * 2.0, reach)) }
  disks
}

test "disks that nothing touches stay where they are" {
  disks = [Disk { x: 100.0, y: 150.0, radius: 20.0 }, Disk { x: 140.0, y: 150.0, radius: 20.0 }]
  expect pushed(disks, 80.0) == disks
}

test "the wall pushes a column straight ahead, and it soon stops" {
  after = pushed(
    [Disk { x: 100.0, y: 20.0, radius: 20.0 }, Disk { x: 100.0, y: 90.0, radius: 30.0 }],
    80.0,
  )
  expect after.all(disk => disk.x == 100.0 and disk.dy == 0.0)

  // From two units a tick, a disk coasts 2 * 0.6 / (1 - 0.6) = 3 units.
  expect after[0].y.is_near(103.0, 0.2)
  expect after[1].y.is_near(153.0, 0.2)
}

test "a glancing push moves a small disk aside further than a large one" {
  after = pushed(
    [Disk { x: 200.0, y: 39.0, radius: 39.0 }, Disk { x: 230.0, y: 100.0, radius: 19.0 }],
    80.0,
  )
  expect 0.0 < 200.0 - after[0].x < after[1].x - 230.0
}

test "the rails hold a disk in" {
  after =
    pushed([Disk { x: 45.0, y: 30.0, radius: 30.0 }, Disk { x: 21.0, y: 90.0, radius: 20.0 }], 80.0)
  expect after[1].x.is_near(20.0, 0.02)
}

test "two disks on the same spot come apart" {
  disk = Disk { x: 100.0, y: 150.0, radius: 20.0 }
  after = pushed([disk, disk], 0.0)
  expect (after[0].y - after[1].y).abs() >= 40.0
}
