test "a shirt hangs on by one peg, and its weight goes with the second" {
  var wash = Wash([Garment(:shirt, 1), Garment(:sock, 5)])
  expect wash.loads(6) == [0, 700, 0, 0, 700, 80]

  wash.knock(1)
  expect wash.fallen().is_empty()
  expect wash.loads(6) == [0, 0, 0, 0, 1400, 80]

  wash.knock(4)
  expect wash.fallen().map(garment => garment.kind) == [:shirt]
  expect wash.hanging().map(garment => garment.kind) == [:sock]
  expect wash.loads(6) == [0, 0, 0, 0, 0, 80]
}

test "knocking the same peg twice, or a bare knot, changes nothing" {
  var wash = Wash([Garment(:towel, 1)])
  wash.knock(1)
  before = wash
  wash.knock(each(1, 2))
  expect wash == before
}

test "a shared peg lets go of both its garments" {
  var wash = Wash([Garment(:towel, 0), Garment(:jeans, 2)])
  expect wash.pegs() == [0, 2, 4]
  wash.knock(2)
  expect wash.pegs() == [0, 4]
  expect wash.loads(5) == [700, 0, 0, 0, 1300]
}
