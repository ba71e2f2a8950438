expect worth([]) == 0
expect worth([:penny, :nickel, :dime, :quarter, :half, :penny]) == 92

test "amounts turn from cents to dollars at a hundred" {
  expect money(0) == "0¢"
  expect money(99) == "99¢"
  expect money(100) == "$1.00"
  expect money(1205) == "$12.05"
}
