test "for elevator work, each floor pays one part more than the one below" {
  expect divide(1_200, :elevator, [0, 0, 1, 1, 2, 2]) == [100, 100, 200, 200, 300, 300]
  expect divide(1_500, :elevator, [3, 10]) == [400, 1_100]
}

test "any other work is divided equally" {
  work: Work = each(:water, :electricity, :structure, :other)
  expect divide(900, work, [0, 5, 12]) == [300, 300, 300]
}

test "the odd pounds go to the top apartments" {
  expect divide(1_001, :water, [0, 1, 2]) == [333, 334, 334]
  expect divide(100, :elevator, [0, 1, 2]) == [16, 33, 51]
  expect divide(2, :elevator, [0, 1, 1, 2]) == [0, 0, 1, 1]
}

test "the largest price is divided in the largest building, and in the smallest" {
  floors = List<Floor>.filled(max_apartments, 60)
  expect divide(50_000_000, :elevator, floors).all(share => share == 100_000)
  expect divide(50_000_000, :elevator, [0]) == [50_000_000]
}
