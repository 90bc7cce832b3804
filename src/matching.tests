fn arranged(problem: Problem, start: [Size?]) -> List<Size?> {
  var placed = copy start
  problem.arrange(edit placed)
  placed
}

test "a new file shifts a chain of earlier guesses" {
  problem = Problem { counts: [1, 1, 1], choices: [[0, 1], [1, 2], [0]] }
  expect arranged(problem, [0, 1, none]) == [1, 2, 0]
}

test "a guess stays where it is if nothing is gained by shifting it" {
  expect arranged(Problem { counts: [1, 1, 1], choices: [[0, 1], [0, 2]] }, [0, none]) == [0, 2]
  expect arranged(Problem { counts: [1], choices: [[0], [0]] }, [none, 0]) == [none, 0]
}

test "a file goes to its likeliest slot that has room" {
  problem = Problem { counts: [1, 1], choices: [[1, 0], [1, 0], [1, 0], []] }
  expect arranged(problem, [none, none, none, none]) == [1, 0, none, none]
}

test "files are gathered into one complete slot, but never out of one" {
  expect arranged(Problem { counts: [2, 1], choices: [[0, 1]] }, [0]) == [1]
  expect arranged(Problem { counts: [2, 2], choices: [[0, 1], [1]] }, [0, 1]) == [1, 1]
  expect arranged(Problem { counts: [3, 3], choices: [[0, 1], [1]] }, [0, 1]) == [0, 1]
  expect arranged(Problem { counts: [1, 1], choices: [[0, 1]] }, [1]) == [1]
}

// A problem of four slots that's small enough to try every arrangement of. Each file is the set of
// slots that it fits, as bits.
type Count = Int where 1 <= it <= 3
type SlotBits = Int where 0 <= it < 16
type FewFiles = List<SlotBits> where it.size <= 6

fn small_problem(counts: [Count; 4], files: [SlotBits]) -> Problem {
  Problem {
    counts: counts.map(count => Size(count)),
    choices: files.map(bits => indexes_where(4, slot => ((bits >> slot) & 1) == 1)),
  }
}

// How many files each slot has, in every valid arrangement. This calls none of the matcher's code.
fn every_outcome(problem: Problem) -> Set<List<Int>> {
  var outcomes = Set.of([List.filled(problem.counts.size, 0)])
  for choices in problem.choices {
    for before in outcomes.keys() {
      for slot in choices {
        var after = copy before
        after[slot] += 1
        if after[slot] <= problem.counts[slot] { outcomes.add(after) }
      }
    }
  }

  outcomes
}

fn outcome_of(problem: Problem, placed: [Size?]) -> List<Int> {
  var outcome = List.filled(problem.counts.size, 0)
  for file, at in placed {
    slot = at else continue
    expect problem.choices[file].has(slot)
    outcome[slot] += 1
  }

  outcome
}

// Arranges the files again as each one arrives.
fn arranged_in_turn(problem: Problem) -> List<Size?> {
  var placed = List<Size?>()
  for file in 0..problem.choices.size {
    placed.push(none)
    Problem { ..problem, choices: copy problem.choices[..file + 1] }.arrange(edit placed)
  }

  placed
}

test "it fills as many places as trying every arrangement" (counts: [Count; 4], files: FewFiles) {
  problem = small_problem(counts, files)
  outcomes = every_outcome(problem)
  for placed in [arranged_in_turn(problem), arranged(problem, files.map(_ => none))] {
    outcome = outcome_of(problem, placed)
    expect outcomes.has(outcome)
    expect outcomes.all(other => other.sum() <= outcome.sum())
    expect problem.is_filled_by(placed) == outcomes.has(counts.map(count => Int(count)))
  }
}

test "no other slot can be completed without breaking one" (counts: [Count; 4], files: FewFiles) {
  problem = small_problem(counts, files)
  outcome = outcome_of(problem, arranged_in_turn(problem))
  complete = indexes_where(4, slot => outcome[slot] == counts[slot])
  for other in every_outcome(problem) {
    also_complete = indexes_where(4, slot => other[slot] == counts[slot])
    if complete.all(slot => also_complete.has(slot)) { expect also_complete == complete }
  }
}

test "arranging again shifts nothing" (counts: [Count; 4], files: FewFiles) {
  problem = small_problem(counts, files)
  placed = arranged_in_turn(problem)
  expect arranged(problem, placed) == placed
}

test "supplying what the gaps ask for fills the problem" (counts: [Count; 4], files: FewFiles) {
  var problem = small_problem(counts, files)
  for gap in problem.gaps(arranged_in_turn(problem)) {
    for _ in 0..gap.missing {
      expect not every_outcome(problem).has(counts.map(count => Int(count)))
      problem.choices.push([gap.slot])
    }
  }

  expect every_outcome(problem).has(counts.map(count => Int(count)))
}

test "a stand-in is a full slot whose new file would narrow the gap" (
  counts: [Count; 4],
  files: FewFiles,
) {
  problem = small_problem(counts, files)
  placed = arranged_in_turn(problem)
  outcome = outcome_of(problem, placed)
  for gap in problem.gaps(placed) {
    var narrowed = copy outcome
    narrowed[gap.slot] += 1
    expect gap.stand_ins == indexes_where(4, slot => {
      var with_one_more = copy problem
      with_one_more.choices.push([slot])
      outcome[slot] == counts[slot] and every_outcome(with_one_more).has(narrowed)
    })
  }
}
