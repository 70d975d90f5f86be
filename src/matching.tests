fn filled(take holders: List<Int?>, choices: [List<Int>]) -> List<Int?> {
  fill(edit holders, case => choices[case])
  holders
}

test "each case gets its best choice that is free, and earlier cases choose first" {
  expect filled([none, none, none], [[7, 8], [7, 9, 8], [7]]) == [8, 9, 7]
  expect filled([none, none], [[7, 8], [7, 9, 8]]) == [7, 9]
  expect filled([none, none], [[7], [7]]) == [7, none]
}

test "an object stays where it is, unless moving it fills another case" {
  expect filled([none, 7], [[7, 9], [8, 7]]) == [9, 7]
  expect filled([none, 7], [[7], [8, 7]]) == [7, 8]
  expect filled([none, 7], [[7], [7]]) == [none, 7]
}

fn most_fillable(choices: [List<Int>], used: [Int]) -> Int {
  first = choices.first() else return 0
  var most = most_fillable(choices[1..], used)
  for object in first {
    if not used.has(object) {
      most = max(most, 1 + most_fillable(choices[1..], used + [object]))
    }
  }

  most
}

test "as many cases are filled as by trying every way" (suits: [[Bool; 4]; 5]) {
  choices = suits.map(row => [0, 1, 2, 3].filter(object => row[object]))
  holders = filled(List.filled(5, none), choices)
  objects = holders.filter_map(holder => holder)
  expect objects.size == most_fillable(choices, []) and Set.of(objects).size == objects.size
  for case, holder in holders {
    if holder is some(object) { expect choices[case].has(object) }
  }
}
