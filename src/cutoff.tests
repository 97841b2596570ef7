fn admitted(weights: [Int], top: Int) -> List<Bool> {
  var cutoff = Cutoff.of(weights, top), answers = List<Bool>()
  for weight in weights { answers.push(cutoff.admit(weight)) }
  answers
}

test admitted {
  [2, 5, 2, 2], 3 => [true, true, true, false]
  [2, 2, 5], 1    => [false, false, true]
  [0, 1, 0], 3    => [false, true, false]
}
