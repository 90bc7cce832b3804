fn arranged(problem: Problem, start: [Size?]) -> List<Size?> {
  var placed = copy start
  problem.arrange(edit placed)
  placed
}

fn with_keywords(counts: [Size], choices: [List<Size>]) -> Problem {
  Problem { counts, has_keywords: counts.map(_ => true), choices }
}

test "a new file shifts a chain of earlier guesses" {
  problem = with_keywords([1, 1, 1], [[0, 1], [1, 2], [0]])
  expect arranged(problem, [0, 1, none]) == [1, 2, 0]
}

test "a guess stays where it is if nothing is gained by shifting it" {
  expect arranged(with_keywords([1, 1, 1], [[0, 1], [0, 2]]), [0, none]) == [0, 2]
  expect arranged(with_keywords([1], [[0], [0]]), [none, 0]) == [none, 0]
}

test "a file goes to its likeliest slot that has room" {
  problem = with_keywords([1, 1], [[1, 0], [1, 0], [1, 0], []])
  expect arranged(problem, [none, none, none, none]) == [1, 0, none, none]
}

test "files are gathered into one complete slot, but never out of one" {
  expect arranged(with_keywords([2, 1], [[0, 1]]), [0]) == [1]
  expect arranged(with_keywords([2, 2], [[0, 1], [1]]), [0, 1]) == [1, 1]
  expect arranged(with_keywords([3, 3], [[0, 1], [1]]), [0, 1]) == [0, 1]
  expect arranged(with_keywords([1, 1], [[0, 1]]), [1]) == [1]
}

test "a slot without keywords is completed only by a file that no short slot asks for" {
  problem = Problem {
    counts: [3, 1, 1],
    has_keywords: [true, true, false],
    choices: [[0, 1], [1, 2]],
  }

  expect arranged(problem, [0, 1]) == [1, 2]
  expect arranged(Problem { ..problem, choices: [[0, 1], [0, 1, 2]] }, [0, 1]) == [0, 1]
}

// File 3 can only make way for file 2 once slot 1, which asks for it, has been completed.
test "completing a slot with keywords frees a file to complete one without" {
  choices: List<List<Size>> = [[1, 2], [1, 2], [2, 3], [1, 3, 0]]
  problem = Problem { counts: [1, 2, 4, 1], has_keywords: [false, true, true, true], choices }
  expect arranged(problem, [2, 2, 2, 3]) == [1, 1, 3, 0]
}

// A problem of four slots that's small enough to try every arrangement of. Each file is the set of
// slots that it fits, as bits.
type Count = Int where 0 <= it <= 3
type SlotBits = Int where 0 <= it < 16
type FewFiles = List<SlotBits> where it.size <= 6

fn small_problem(counts: [Count; 4], has_keywords: [Bool], files: [SlotBits]) -> Problem {
  Problem {
    counts: counts.map(count => Size(count)),
    has_keywords,
    choices: files.map(bits => indexes_where(4, slot => ((bits >> slot) & 1) == 1)),
  }
}

// How many files each slot has, in every valid arrangement. This calls none of the matcher's code.
fn every_outcome(problem: Problem) -> Set<List<Int>> {
  var outcomes = Set.of([List.filled(problem.counts.size, 0)])
  for choices in problem.choices {
    for before in outcomes.keys() {
      for slot in choices {
        var after = copy before
        after[slot] += 1
        if after[slot] <= problem.counts[slot] { outcomes.add(after) }
      }
    }
  }

  outcomes
}

fn outcome_of(problem: Problem, placed: [Size?]) -> List<Int> {
  var outcome = List.filled(problem.counts.size, 0)
  for file, at in placed {
    slot = at else continue
    expect problem.choices[file].has(slot)
    outcome[slot] += 1
  }

  outcome
}

// Arranges the files again as each one arrives.
fn arranged_in_turn(problem: Problem) -> List<Size?> {
  var placed = List<Size?>()
  for file in 0..problem.choices.size {
    placed.push(none)
    Problem { ..problem, choices: copy problem.choices[..file + 1] }.arrange(edit placed)
  }

  placed
}

test "it fills as many places as trying every arrangement" (
  counts: [Count; 4],
  has_keywords: [Bool; 4],
  files: FewFiles,
) {
  problem = small_problem(counts, has_keywords, files)
  outcomes = every_outcome(problem)
  for placed in [arranged_in_turn(problem), arranged(problem, files.map(_ => none))] {
    outcome = outcome_of(problem, placed)
    expect outcomes.has(outcome)
    expect outcomes.all(other => other.sum() <= outcome.sum())
    expect problem.is_filled_by(placed) == outcomes.has(counts.map(count => Int(count)))
  }
}

// The outcomes in which the `complete` slots are full, and no file is hidden from one of the rest.
fn outcomes_completing(problem: Problem, complete: [Size]) -> List<List<Int>> {
  var allowed = copy problem
  for edit choices in allowed.choices {
    if choices.any(slot => problem.has_keywords[slot] and not complete.has(slot)) {
      choices.retain(slot => problem.has_keywords[slot])
    }
  }

  every_outcome(allowed)
    .keys()
    .filter(outcome => complete.all(slot => outcome[slot] == problem.counts[slot]))
}

test "no other slot can be completed without breaking one or hiding a file" (
  counts: [Count; 4],
  files: FewFiles,
) {
  for bits in 0..16 {
    problem = small_problem(counts, List.filled_by(4, slot => ((bits >> slot) & 1) == 1), files)
    outcome = outcome_of(problem, arranged_in_turn(problem))
    complete = indexes_where(4, slot => outcome[slot] == counts[slot])
    for short in indexes_where(4, slot => outcome[slot] < counts[slot]) {
      expect outcomes_completing(problem, complete + [short]).is_empty()
    }
  }
}

test "arranging again shifts nothing" (
  counts: [Count; 4],
  has_keywords: [Bool; 4],
  files: FewFiles,
) {
  problem = small_problem(counts, has_keywords, files)
  placed = arranged_in_turn(problem)
  expect arranged(problem, placed) == placed
}

test "supplying what the gaps ask for fills the problem" (
  counts: [Count; 4],
  has_keywords: [Bool; 4],
  files: FewFiles,
) {
  var problem = small_problem(counts, has_keywords, files)
  for gap in problem.gaps(arranged_in_turn(problem)) {
    for _ in 0..gap.missing {
      expect not every_outcome(problem).has(counts.map(count => Int(count)))
      problem.choices.push([gap.slot])
    }
  }

  expect every_outcome(problem).has(counts.map(count => Int(count)))
}

test "a stand-in is a full slot whose new file would narrow the gap" (
  counts: [Count; 4],
  has_keywords: [Bool; 4],
  files: FewFiles,
) {
  problem = small_problem(counts, has_keywords, files)
  placed = arranged_in_turn(problem)
  outcome = outcome_of(problem, placed)
  for gap in problem.gaps(placed) {
    var narrowed = copy outcome
    narrowed[gap.slot] += 1
    expect gap.stand_ins == indexes_where(4, slot => {
      var with_one_more = copy problem
      with_one_more.choices.push([slot])
      outcome[slot] == counts[slot] and every_outcome(with_one_more).has(narrowed)
    })
  }
}
