// Which tape an experiment's files go on.

// A tape that's already in use, and whether it has any of the experiment that's being placed.
pub data Candidate { tape: Int, free: Int, has_experiment: Bool }

// Chooses the tape for an experiment's next file, or none to start a blank one. `rest` is the size
// of all its files that have no tape yet, including that one. Among equally good tapes it takes the
// fullest, which keeps the large gaps for large experiments.
pub fn choose_tape(tapes: [Candidate], next_file: Int, rest: Int) -> Candidate? {
  require next_file <= rest

  claim if result is some(chosen) { tapes.has(chosen) and next_file <= chosen.free }

  // An experiment isn't spread to another tape while one of its own has room for the file.
  claim if tapes.any(tape => tape.has_experiment and next_file <= tape.free) {
    result is some(chosen) and chosen.has_experiment
  }

  claim if tapes.any(tape => tape.has_experiment and rest <= tape.free) {
    result is some(chosen) and rest <= chosen.free
  }

  // It's never split just to fill a gap on somebody else's tape.
  claim if result is some(chosen) { chosen.has_experiment or rest <= chosen.free }

  // No blank tape is spent on files that would all fit on a used one.
  claim if result is none {
    every tape in tapes { tape.free < rest }
  }

  fullest(tapes.filter(tape => tape.has_experiment and rest <= tape.free))
    else fullest(tapes.filter(tape => tape.has_experiment and next_file <= tape.free))
    else fullest(tapes.filter(tape => rest <= tape.free))
}

fn fullest(tapes: [Candidate]) -> Candidate? { tapes.min_by(tape => tape.free) }
