fn pin(column: grid.Line, row: grid.Line) -> Mark { :pin(grid.Node { column, row }) }

expect Repeat.once.copies(pin(41, 20), 4) == [pin(41, 20)]
expect Repeat.mirrored.copies(pin(30, 20), 4) == [pin(30, 20), pin(50, 20)]
expect Repeat.all_round.copies(pin(40, 20), 3) == [pin(40, 20), pin(57, 50), pin(23, 50)]

test "copies that would crowd each other become one" {
  expect Repeat.mirrored.copies(pin(41, 20), 4) == [pin(40, 20)]
  expect Repeat.all_round.copies(pin(42, 41), 6) == [pin(40, 40)]
}
