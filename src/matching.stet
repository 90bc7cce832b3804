// Bipartite matching of files to slots, where a slot may want several files. Both are just indexes
// here, and an arrangement is a list that has each file's slot, or none for a leftover.
part matching_proof

pub data Problem {
  counts: List<Size>,         // how many files each slot wants
  has_keywords: List<Bool>,   // whether each slot asks for its files by name
  choices: List<List<Size>>,  // the slots that each file may go in, with the likeliest first
}

pub fn files_in(placed: [Size?], slot: Size) -> Size {
  claim result == load(placed, slot)

  placed.count(at => at == some(slot))
}

pub fn Problem.has_room(self, placed: [Size?], slot: Size) -> Bool {
  files_in(placed, slot) < @counts[slot]
}

// Whether every slot has all the files that it wants.
pub fn Problem.is_filled_by(self, placed: [Size?]) -> Bool {
  claim result == @is_satisfied_by(placed)

  for slot in 0..@counts.size {
    if @has_room(placed, slot) { return false }
  }

  true
}

// Improves a valid arrangement until it fills as many places as any can. It starts from the
// arrangement that it's given, so that earlier guesses only shift when something is gained.
pub fn Problem.arrange(self, edit placed: List<Size?>) {
  proved require @allows(placed)
  claim @allows(placed) and @is_best(placed) and keeps_placed(old placed, placed)
  claim @hides_no_file(placed)
  claim terminates

  loop {
    decreases placed.size - places_filled(placed)

    if not @place_one_more(edit placed) { break }
  }

  spec fullest = placed
  @move_hidden_files(edit placed)

  // Completing a slot with keywords frees the files that fit it, which may then complete another.
  loop {
    decreases @short_below(placed, @counts.size)

    if not @complete_slots(edit placed) { break }
  }

  proof keeping_loses_no_place(fullest, placed)
}

// A slot that's short of files. A new file for one of the `stand_ins`, which are full, would do as
// well as one for this slot, since it would free a guess to shift here.
pub data Gap { slot: Size, missing: Int, stand_ins: List<Size> }

pub fn Problem.gaps(self, placed: [Size?]) -> List<Gap> {
  proved require @allows(placed)
  claim every gap in result {
    gap.slot < @counts.size and 0 < gap.missing == @counts[gap.slot] - load(placed, gap.slot)
  }

  claim every slot, count in @counts {
    if load(placed, slot) < count {
      any gap in result { gap.slot == slot }
    }
  }

  claim every index, gap in result {
    every earlier in 0..index { result[earlier].slot < gap.slot }
  }

  claim terminates

  full_slots = indexes_where(@counts.size, slot => not @has_room(placed, slot))
  reach =
    full_slots.map(slot => (slot, @search(placed, placed.map(at => at == some(slot))).newcomer))
  indexes_where(@counts.size, slot => @has_room(placed, slot)).map(slot => Gap {
    slot,
    missing: @counts[slot] - files_in(placed, slot),
    stand_ins: reach.filter_map(((full, newcomer)) => if newcomer[slot] is none {
      none
    } else {
      some(full)
    }),
  })
}

// Places a leftover by the shortest chain of shifts. Returns false if there's no such chain.
fn Problem.place_one_more(self, edit placed: List<Size?>) -> Bool {
  proved require @allows(placed)
  claim @allows(placed) and keeps_placed(old placed, placed)
  claim if result { places_filled(placed) > places_filled(old placed) } else { @is_best(placed) }
  claim terminates

  is_leftover = placed.map(slot => slot is none)
  chains = @search(placed, is_leftover)
  target = chains.reached.first_where(slot => @has_room(placed, slot)) else {
    spec group = chains.newcomer.map(file => file is not none)

    // The slots that the search reached are all full, and no file that it met can leave them.
    prove @is_bottleneck(placed, group)
    prove every other: List<Size?> {
      if @allows(other) { places_filled(other) <= places_filled(placed) }
    } by {
      if @allows(other) { bottleneck_limits(self, placed, group, other) }
    }

    return false
  }

  @shift_into(target, chains, is_leftover, edit placed)
  true
}

// For each slot, whether it has both keywords and room. A file that fits such a slot would be
// hidden in one without keywords, since the guest would be asked for it again.
fn Problem.asking_slots(self, placed: [Size?]) -> List<Bool> {
  List.filled_by(@counts.size, slot => @has_keywords[slot] and @has_room(placed, slot))
}

// One pass is enough, since these moves never make room in a slot with keywords.
fn Problem.move_hidden_files(self, edit placed: List<Size?>) {
  proved require @allows(placed)
  claim @allows(placed) and keeps_placed(old placed, placed) and @hides_no_file(placed)
  claim terminates

  var is_asking = @asking_slots(placed)
  for file, choices in @choices {
    invariant is_asking.size == @counts.size and every slot, asks in is_asking {
      asks == (@has_keywords[slot] and @is_short(placed, slot))
    }

    invariant every earlier in 0..file { not @is_hidden(placed, earlier) }

    home = placed[file] else continue
    if @has_keywords[home] { continue }
    slot = choices.first_where(choice => is_asking[choice]) else continue
    placed[file] = slot
    is_asking[slot] = @has_room(placed, slot)
  }
}

// One complete slot is of more use to the office than two that are half full, but isn't worth
// hiding a file for. Returns whether any slot was completed.
fn Problem.complete_slots(self, edit placed: List<Size?>) -> Bool {
  proved require @allows(placed) and @hides_no_file(placed)
  claim @allows(placed) and keeps_placed(old placed, placed) and @hides_no_file(placed)
  claim if result {
    @short_below(placed, @counts.size) < @short_below(old placed, @counts.size)
  }

  claim terminates

  narrowed = @without_hiding_places(placed)
  var short_slots = indexes_where(@counts.size, slot => @has_room(placed, slot))
  short_slots.sort_by(slot => @counts[slot] - files_in(placed, slot))
  for slot in short_slots { narrowed.complete_if_possible(slot, edit placed) }

  proof completing_leaves_fewer_short(self, old placed, placed, @counts.size)
  short_slots.any(slot => not @has_room(placed, slot))
}

// The same problem, except that a file which is being asked for can only go in slots with keywords.
fn Problem.without_hiding_places(self, placed: [Size?]) -> Problem {
  proved require @allows(placed) and @hides_no_file(placed)
  claim result.allows(placed) and result.counts == @counts
  claim every other: List<Size?> {
    if result.allows(other) and @keeps_complete(placed, other) {
      @allows(other) and @hides_no_file(other)
    }
  }

  is_asking = @asking_slots(placed)
  choices = @choices.map(slots => {
    is_asked_for = slots.any(slot => is_asking[slot])
    slots.filter(slot => @has_keywords[slot] or not is_asked_for)
  })

  Problem { counts: @counts, has_keywords: @has_keywords, choices }
}

// Completes `target` with files from other slots that are short, or else changes nothing.
fn Problem.complete_if_possible(self, target: Size, edit placed: List<Size?>) {
  proved require @allows(placed) and target < @counts.size
  claim @allows(placed) and keeps_placed(old placed, placed)
  claim @keeps_complete(old placed, placed)
  claim terminates

  can_spare = List.filled_by(@counts.size, slot => slot != target and @has_room(placed, slot))
  var trial = copy placed
  while @has_room(trial, target) {
    decreases @counts[target] - load(trial, target)
    invariant @keeps_complete(placed, trial)

    is_spare = trial.map(at => at is some(slot) and can_spare[slot])
    chains = @search(trial, is_spare)
    if not chains.reached.has(target) { return }
    @shift_into(target, chains, is_spare, edit trial)
  }

  placed = trial
}

// The slots that can gain a file if one of a search's starting files moves, and others make way.
data Chains {
  reached: List<Size>,    // those slots, with the nearest first
  newcomer: List<Size?>,  // for each slot, the file that would move into it
}

spec fn Problem.may_move_in(self, newcomer: [Size?]) -> Bool {
  newcomer.size == @counts.size and every slot, entry in newcomer {
    if entry is some(file) { file < @choices.size and @choices[file].has(slot) }
  }
}

// How near a slot is to the search's starting files.
spec fn rank(reached: [Size], slot: Size) -> Int { reached.find(slot) else reached.size }

// Each newcomer is a starting file or comes from a nearer slot, so no chain runs in a circle.
spec fn leads_back(reached: [Size], newcomer: [Size?], placed: [Size?], is_start: [Bool]) -> Bool {
  is_start.size == placed.size and every slot, entry in newcomer {
    if entry is some(file) {
      file < placed.size
        and (is_start[file]
          or (placed[file] is some(home) and rank(reached, home) < rank(reached, slot)))
    }
  }
}

spec fn has_reached(newcomer: [Size?], slot: Size) -> Bool {
  slot < newcomer.size and newcomer[slot] is not none
}

// A breadth-first search. A file reaches each of its choices, and the files that are in a reached
// slot could make way, so they go on from there.
fn Problem.search(self, placed: [Size?], is_start: [Bool]) -> Chains {
  proved require placed.size == @choices.size and is_start.size == placed.size
  claim @may_move_in(result.newcomer)
  claim every slot, file in result.newcomer {
    if file is not none { result.reached.has(slot) }
  }

  claim leads_back(result.reached, result.newcomer, placed, is_start)
  claim terminates

  // The search misses nothing.
  claim every file, at in placed {
    if is_start[file] or (at is some(home) and has_reached(result.newcomer, home)) {
      every slot in @choices[file] { has_reached(result.newcomer, slot) }
    }
  }

  var reached = List<Size>(), newcomer: List<Size?> = List.filled(@counts.size, none)
  var queue = indexes_where(placed.size, file => is_start[file]), done = 0
  while done < queue.size {
    decreases (newcomer.count(entry => entry is none), queue.size - done)

    file = queue[done]
    spec unreached = newcomer.count(entry => entry is none)
    spec queued = queue.size
    for tried, slot in @choices[file] {
      // The search ends because the queue only grows when a new slot is reached.
      invariant newcomer.count(entry => entry is none) < unreached
        or (newcomer.count(entry => entry is none) == unreached and queue.size == queued)
      invariant leads_back(reached, newcomer, placed, is_start)
      invariant every each in reached { has_reached(newcomer, each) }
      invariant every other in queue {
        other < placed.size
          and (is_start[other] or (placed[other] is some(home) and reached.has(home)))
      }

      invariant every each, entry in newcomer {
        if entry is not none { reached.has(each) }
      }

      invariant every other, at in placed {
        if is_start[other] or (at is some(home) and has_reached(newcomer, home)) {
          queue.has(other)
        }
      }

      invariant every earlier in queue[..done] {
        earlier < @choices.size
          and every choice in @choices[earlier] { has_reached(newcomer, choice) }
      }

      invariant every choice in @choices[file][..tried] { has_reached(newcomer, choice) }

      if newcomer[slot] is none {
        newcomer[slot] = file
        reached.push(slot)
        queue.append(indexes_where(placed.size, other => placed[other] == some(slot)))
      }
    }

    done += 1
  }

  Chains { reached, newcomer }
}

fn indexes_where(size: Size, is_wanted: fn(Size) -> Bool) -> List<Size> {
  claim every index in 0..size {
    if is_wanted(index) { result.has(index) }
  }

  claim every index in result { index < size and is_wanted(index) }
  claim every at, index in result {
    every earlier in 0..at { result[earlier] < index }
  }

  var found = List<Size>()
  for index in 0..size {
    if is_wanted(index) { found.push(index) }
  }

  found
}

// Gives `target` one more file. It follows the chain backward, so each move makes room for the
// next.
fn Problem.shift_into(
  self,
  target: Size,
  chains: Chains,
  is_start: [Bool],
  edit placed: List<Size?>,
) {
  proved require @allows(placed) and @may_move_in(chains.newcomer)
  proved require target < @counts.size and load(placed, target) < @counts[target]
  proved require leads_back(chains.reached, chains.newcomer, placed, is_start)
  proved require every file, at in placed {
    if is_start[file] { at != some(target) }
  }

  claim @allows(placed) and keeps_placed(old placed, placed)
  claim load(placed, target) == load(old placed, target) + 1
  claim any file, at in placed { is_start[file] and at is not none }
  claim terminates

  // Only a slot that held a starting file can end up with fewer.
  claim every other in 0..@counts.size {
    load(placed, other) >= load(old placed, other)
      or any file, at in old placed { is_start[file] and at == some(other) }
  }

  var slot = target
  loop {
    decreases rank(chains.reached, slot)
    invariant load(placed, target) == load(old placed, target) + if slot == target { 0 } else { 1 }
    invariant every other in 0..@counts.size {
      load(placed, other) >= load(old placed, other) - if other == slot { 1 } else { 0 }
    }

    invariant every other, at in old placed {
      placed[other] == at
        or (not is_start[other]
          and at is some(home)
          and rank(chains.reached, home) >= rank(chains.reached, slot))
    }

    invariant @allows(placed) and keeps_placed(old placed, placed)
    invariant slot < @counts.size and load(placed, slot) < @counts[slot]

    file = chains.newcomer[slot] else panic("a chain only passes through slots that were reached")
    vacated = placed[file]
    placed[file] = slot
    if is_start[file] { return }
    slot = vacated else panic("a file that makes way was in a slot")
  }
}
