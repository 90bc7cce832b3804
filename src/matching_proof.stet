// What a right arrangement is, and why the matcher's is one. None of this is built.
part of matching

pub spec fn load(placed: [Size?], slot: Int) -> Int {
  placed.count(at => at is some(s) and s == slot)
}

pub spec fn places_filled(placed: [Size?]) -> Int { placed.count(at => at is not none) }

// Each file is in one of its choices or in no slot, and no slot has more files than it wants.
pub spec fn Problem.allows(self, placed: [Size?]) -> Bool {
  placed.size == @choices.size
    and @has_keywords.size == @counts.size
    and (every file, at in placed {
      if at is some(slot) { slot < @counts.size and @choices[file].has(slot) }
    })
    and (every slot, count in @counts { load(placed, slot) <= count })
}

pub spec fn Problem.is_satisfied_by(self, placed: [Size?]) -> Bool {
  every slot, count in @counts { load(placed, slot) >= count }
}

// No arrangement fills more places.
pub spec fn Problem.is_best(self, placed: [Size?]) -> Bool {
  every other: List<Size?> {
    if @allows(other) { places_filled(other) <= places_filled(placed) }
  }
}

// No file is in a slot without keywords while one of its choices has both keywords and room.
pub spec fn Problem.hides_no_file(self, placed: [Size?]) -> Bool {
  every file in 0..placed.size { not @is_hidden(placed, file) }
}

spec fn Problem.is_hidden(self, placed: [Size?], file: Size) -> Bool {
  file < placed.size
    and file < @choices.size
    and placed[file] is some(home)
    and not is_in(@has_keywords, home)
    and any slot in @choices[file] { is_in(@has_keywords, slot) and @is_short(placed, slot) }
}

spec fn Problem.is_short(self, placed: [Size?], slot: Int) -> Bool {
  0 <= slot < @counts.size and load(placed, slot) < @counts[slot]
}

// How many of the slots below `end` are short.
spec fn Problem.short_below(self, placed: [Size?], end: Int) -> Int {
  claim result >= 0

  if end <= 0 { return 0 }
  @short_below(placed, end - 1) + if @is_short(placed, end - 1) { 1 } else { 0 }
}

// Every slot that was complete still is.
spec fn Problem.keeps_complete(self, before: [Size?], after: [Size?]) -> Bool {
  every slot in 0..@counts.size {
    if @is_short(after, slot) { @is_short(before, slot) }
  }
}

proof fn completing_leaves_fewer_short(
  problem: Problem,
  before: [Size?],
  after: [Size?],
  end: Int,
) {
  require problem.keeps_complete(before, after), 0 <= end <= problem.counts.size
  claim problem.short_below(after, end) <= problem.short_below(before, end)
  claim if any slot in 0..end {
    problem.is_short(before, slot) and not problem.is_short(after, slot)
  } {
    problem.short_below(after, end) < problem.short_below(before, end)
  }

  if end > 0 {
    completing_leaves_fewer_short(problem, before, after, end - 1)
  }
}

// Every file that had a slot still has one, though maybe not the same.
pub spec fn keeps_placed(before: [Size?], after: [Size?]) -> Bool {
  before.size == after.size and every file, at in before {
    if at is not none { after[file] is not none }
  }
}

// A group of slots is a list with a mark for each slot.
spec fn is_in(group: [Bool], at: Size?) -> Bool {
  at is some(slot) and slot < group.size and group[slot]
}

// How many files are in the group's slots below `end`.
spec fn load_below(placed: [Size?], group: [Bool], end: Int) -> Int {
  placed.count(at => is_in(group, at) and at is some(slot) and slot < end)
}

proof fn load_below_next(placed: [Size?], group: [Bool], end: Int) {
  require 0 <= end < group.size
  claim load_below(placed, group, end + 1)
    == load_below(placed, group, end) + if group[end] { load(placed, end) } else { 0 }

  if not placed.is_empty() { load_below_next(placed[..placed.size - 1], group, end) }
}

// If no slot of a group has more files in `fewer` than in `more`, then neither has the group. And
// if the group has as many, so has each slot.
proof fn compare_loads(fewer: [Size?], more: [Size?], group: [Bool], end: Int) {
  require 0 <= end <= group.size
  require every slot in 0..end {
    if group[slot] { load(fewer, slot) <= load(more, slot) }
  }

  claim load_below(fewer, group, end) <= load_below(more, group, end)
  claim if load_below(fewer, group, end) == load_below(more, group, end) {
    every slot in 0..end {
      if group[slot] { load(fewer, slot) == load(more, slot) }
    }
  }

  if end > 0 {
    compare_loads(fewer, more, group, end - 1)
    load_below_next(fewer, group, end - 1)
  }
}

// A bottleneck is a group of full slots that neither its own files nor the leftovers can get out
// of.
spec fn Problem.is_bottleneck(self, placed: [Size?], group: [Bool]) -> Bool {
  group.size == @counts.size
    and (every slot, count in @counts {
      if group[slot] { load(placed, slot) >= count }
    })
    and (every file, at in placed {
      if at is none or is_in(group, at) {
        every slot in @choices[file] { is_in(group, slot) }
      }
    })
}

proof fn outside_the_group(other: [Size?], placed: [Size?], group: [Bool]) {
  require other.size == placed.size
  require every file, at in other {
    if at is not none and not is_in(group, at) {
      placed[file] is not none and not is_in(group, placed[file])
    }
  }

  claim places_filled(other) - load_below(other, group, group.size)
    <= places_filled(placed) - load_below(placed, group, group.size)

  if not placed.is_empty() {
    outside_the_group(other[..other.size - 1], placed[..placed.size - 1], group)
  }
}

// König's argument: another arrangement can't put more files inside a bottleneck, since it's full,
// or outside it, since every file that could go there already is there.
proof fn bottleneck_limits(problem: Problem, placed: [Size?], group: [Bool], other: [Size?]) {
  require problem.allows(placed), problem.is_bottleneck(placed, group), problem.allows(other)
  claim places_filled(other) <= places_filled(placed)

  compare_loads(other, placed, group, group.size)
  outside_the_group(other, placed, group)
}

proof fn keeping_loses_no_place(before: [Size?], after: [Size?]) {
  require keeps_placed(before, after)
  claim places_filled(before) <= places_filled(after)
  claim if any file, at in before { at is none and after[file] is not none } {
    places_filled(before) < places_filled(after)
  }

  if not before.is_empty() {
    keeping_loses_no_place(before[..before.size - 1], after[..after.size - 1])
  }
}

// An arrangement satisfies every slot if it fills as many places as one that does.
pub proof fn as_full_satisfies(problem: Problem, placed: [Size?], other: List<Size?>) {
  require problem.allows(placed), places_filled(other) <= places_filled(placed)
  require problem.allows(other), problem.is_satisfied_by(other)
  claim problem.is_satisfied_by(placed)

  all_slots = problem.counts.map(_ => true)
  compare_loads(placed, other, all_slots, all_slots.size)
}
