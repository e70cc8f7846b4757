import ./grid { columns }

const middle = 20 * columns + 50

test "a fan stirs alike in every direction, and less the farther off it is" {
  way = each(1, -1, columns, -columns)
  shares = stirring([middle])
  expect List.filled_by(10, k => Int(shares[middle + k * way]))
    == [360, 354, 337, 309, 270, 219, 157, 84, 0, 0]
}

test "a fan stirs only the circle around it, which doesn't wrap into the next row" {
  expect stirring([]).all(share => share == 0)
  expect stirring([middle]).count(share => share > 0) == 193
  expect stirring([21 * columns - 1])[21 * columns] == 0
}
