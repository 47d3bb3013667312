test "by distance, each step apart costs one point" {
  scale = Scale.by_distance(5)
  expect List.filled_by(5, choice => scale.points(1, u8(choice))) == [3, 4, 3, 2, 1]
  expect scale.points(0, 4) == 0
  expect scale.best_points(1) == 4
}

test "the longest scale uses every value of a byte" {
  scale = Scale.by_distance(256)
  expect scale.points(255, 255) == 255
  expect scale.points(255, 0) == 0
}

test "a skip earns nothing" {
  expect Scale.by_distance(5).points(u8(each(0..5)), none) == 0
}

test "a table's rows are the voter's choices" {
  scale = Scale.of_table([[7, 1], [2, 9]])
  expect scale.points(0, 1) == 1
  expect scale.points(1, 0) == 2
  expect scale.best_points(0) == 7
}

test "a table has to be square, with 2 to 256 rows" {
  expect Scale.of_table([]) fails :wrong_size(0)
  expect Scale.of_table([[1]]) fails :wrong_size(1)
  expect Scale.of_table(List.filled(257, List.filled(257, u8(0)))) fails :wrong_size(257)
  expect Scale.of_table([[1, 0], [1]]) fails :not_square(1)
}

test "a refusal says what's wrong with the table" {
  expect "{BadTable.wrong_size(1)}" == "a table of points needs 2 to 256 rows, and this has 1"
  expect "{BadTable.not_square(1)}"
    == "row 1 of the table of points needs one entry for each choice"
}

// For each choice, the choices that are on its side.
fn sides(choices: ChoiceCount) -> List<List<u8>> {
  scale = Scale.by_distance(choices)
  all = List.filled_by(choices, choice => u8(choice))
  all.map(own => all.filter(other => scale.is_same_side(own, other)))
}

expect sides(4) == [[0, 1], [0, 1], [2, 3], [2, 3]]
expect sides(5) == [[0, 1], [0, 1], [2], [3, 4], [3, 4]]
