// The terms of the checklist's claims, and how they relate to the matcher's. None of this is built.
part of checklist

// An assignment has each file's slot, or none for a leftover. It's valid if confirmed files are
// where they were confirmed, each file may be in its slot, and no slot has more files than it
// wants.
spec fn is_valid(all_slots: [Slot], files: [Upload], assignment: [Size?]) -> Bool {
  assignment.size == files.size
    and (every index, file in files {
      (if file.placement is :confirmed(slot) { assignment[index] == some(slot) } else { true })
        and (if assignment[index] is some(slot) {
          slot < all_slots.size and may_be_in(file, slot)
        } else {
          true
        })
    })
    and (every index, slot in all_slots { load(assignment, index) <= slot.count })
}

// Only a confirmation holds a file in a slot that it doesn't fit, and never an empty file.
spec fn may_be_in(file: Upload, slot: Size) -> Bool {
  match file.placement {
    :leftover | :guessed(_) => file.fits.has(slot)
    :confirmed(_) => file.fits.has(slot) or file.description.size > 0
    :rejected(_) => false
  }
}

spec fn satisfies(all_slots: [Slot], assignment: [Size?]) -> Bool {
  every index, slot in all_slots { load(assignment, index) >= slot.count }
}

// The assignment that the files have now.
pub spec fn assigned(files: [Upload]) -> List<Size?> { files.map(file => file.placement.slot()) }

pub spec fn confirmed_in(files: [Upload], slot: Int) -> Int {
  files.count(file => file.placement is :confirmed(at) and at == slot)
}

// The numbers rise, so no two are the same.
spec fn is_numbered(files: [Upload], last_number: Int) -> Bool {
  last_number >= 0 and every index, file in files {
    1 <= file.number <= last_number
      and every earlier in 0..index { files[earlier].number < file.number }
  }
}

spec fn numbered(files: [Upload], number: Int) -> Upload? {
  files.first_where(file => file.number == number)
}

// No valid assignment fills more places than the one that the files have.
pub spec fn is_fullest(all_slots: [Slot], files: [Upload]) -> Bool {
  opaque
  every other: List<Size?> {
    if is_valid(all_slots, files, other) { places_filled(other) <= places_filled(assigned(files)) }
  }
}

// No guess is in a slot without keywords while a slot with keywords that it fits has room.
pub spec fn hides_no_file(all_slots: [Slot], files: [Upload]) -> Bool {
  opaque
  every file in files {
    if file.placement is :guessed(at)
        and at < all_slots.size
        and all_slots[at].keywords.is_empty() {
      every index, slot in all_slots {
        if file.fits.has(index) and not slot.keywords.is_empty() {
          load(assigned(files), index) >= slot.count
        }
      }
    }
  }
}

// The two lists are the same, apart from where their guesses and leftovers are.
spec fn differ_in_guesses(before: [Upload], after: [Upload]) -> Bool {
  before.size == after.size
    and every index, file in before { only_guess_differs(file, after[index]) }
}

spec fn only_guess_differs(before: Upload, after: Upload) -> Bool {
  identical(after, Upload { ..before, placement: after.placement })
    and (after.placement == before.placement
      or (before.placement is :leftover | :guessed(_)
        and after.placement is :leftover | :guessed(_)))
}

// The two lists are the same, except that the slot's last few guesses may have become leftovers.
spec fn evicts_last_guesses(before: [Upload], after: [Upload], slot: Size) -> Bool {
  before.size == after.size and every index, file in before {
    identical(after[index], file)
      or (file.placement == :guessed(slot)
        and identical(after[index], Upload { ..file, placement: :leftover })
        and every later in index..after.size { after[later].placement != :guessed(slot) })
  }
}

// Whether the file is still there with the same name and contents, wherever it's placed.
spec fn is_kept(file: Upload, files: [Upload]) -> Bool {
  any later in files {
    identical(later, Upload { ..file, placement: later.placement })
  }
}

spec fn is_kept_in_place(file: Upload, files: [Upload]) -> Bool {
  any later in files { identical(later, file) }
}

// Every rejected file in `from`, but for the numbered one, is rejected for the same reason in `to`.
spec fn keeps_other_rejections(from: [Upload], to: [Upload], number: Int) -> Bool {
  every file in from {
    if file.number != number and file.placement is :rejected(_) { is_kept_in_place(file, to) }
  }
}

spec fn has_guess(files: [Upload], slot: Int) -> Bool {
  any file in files { file.placement is :guessed(at) and at == slot }
}

// A slot holds more than its confirmed files just when it holds a guess.
proof fn guesses_make_up_the_load(files: [Upload], slot: Int) {
  claim if has_guess(files, slot) {
    load(assigned(files), slot) > confirmed_in(files, slot)
  } else {
    load(assigned(files), slot) == confirmed_in(files, slot)
  }

  if not files.is_empty() { guesses_make_up_the_load(files[..files.size - 1], slot) }
}
