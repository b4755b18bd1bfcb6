const tapes: List<Candidate> = [
  Candidate { tape: 1, free: 90, has_experiment: false },
  Candidate { tape: 2, free: 50, has_experiment: false },
  Candidate { tape: 3, free: 10, has_experiment: true },
  Candidate { tape: 4, free: 20, has_experiment: true },
]

test "an experiment's own tapes come first" {
  expect choose_tape(tapes, next_file: 5, rest: 20)?.tape == 4
  expect choose_tape(tapes, next_file: 5, rest: 40)?.tape == 3
}

test "then the fullest tape that holds the rest of it, and then a blank one" {
  expect choose_tape(tapes, next_file: 21, rest: 50)?.tape == 2
  expect choose_tape(tapes, next_file: 21, rest: 51)?.tape == 1
  expect choose_tape(tapes, next_file: 21, rest: 91) is none
  expect choose_tape([], next_file: 0, rest: 0) is none
}
