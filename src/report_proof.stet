// The terms of the report's claims. None of this is built.
part of report

// Whether the view tells the truth about the file.
spec fn shows(view: FileView, file: Upload) -> Bool {
  view.number == file.number
    and view.name == file.description.name
    and view.file_type == file.description.file_type
    and view.bytes == file.description.size
    and match file.placement {
      :leftover => view.status is :leftover and view.slot is none
      :guessed(slot) => view.status is :guessed and view.slot is some(number) and number == slot + 1
      :confirmed(slot) =>
        view.status is :confirmed and view.slot is some(number) and number == slot + 1
      :rejected(reason) => view.status is :rejected and view.slot is none and view.reason == reason
    }
    and (view.reason is none or view.status is :rejected)
    and view.overridden == (file.placement is :confirmed(at) and not file.fits.has(at))
    and view.fits.size == file.fits.size
    and every index, slot in file.fits { view.fits[index] == slot + 1 }
}

spec fn belongs_in(file: Upload, section: Section) -> Bool {
  match section {
    :slot(index) => file.placement.slot() == index
    :leftovers => file.placement is :leftover
    :rejected => file.placement is :rejected(_)
  }
}

// Whether the views are of just the files that belong in that section, once each.
spec fn lists_files_at(views: [FileView], files: [Upload], section: Section) -> Bool {
  (every view in views {
    any file in files { belongs_in(file, section) and shows(view, file) }
  })
    and (every file in files {
      if belongs_in(file, section) {
        any view in views { shows(view, file) }
      }
    })
    and (every index, view in views {
      every earlier in 0..index { views[earlier].number < view.number }
    })
}

// Whether the gaps are just the slots that are shown short of files, once each.
spec fn lists_gaps(gaps: [GapView], views: [SlotView]) -> Bool {
  (every gap in gaps {
    1 <= gap.slot <= views.size
      and gap.name == views[gap.slot - 1].wanted.name
      and 0 < gap.missing == views[gap.slot - 1].wanted.count - views[gap.slot - 1].files.size
  })
    and (every view in views {
      if view.files.size < view.wanted.count {
        any gap in gaps { gap.slot == view.number }
      }
    })
    and (every index, gap in gaps {
      every earlier in 0..index { gaps[earlier].slot < gap.slot }
    })
}

// Whether the gap's slot has keywords, and a guess that fits it is shown in a slot that has none.
spec fn is_already_sent(gap: GapView, views: [SlotView]) -> Bool {
  1 <= gap.slot <= views.size
    and not views[gap.slot - 1].wanted.keywords.is_empty()
    and any view in views {
      view.wanted.keywords.is_empty()
        and any file in view.files { file.status is :guessed and file.fits.has(gap.slot) }
    }
}

proof fn filter_finds_the_load(files: [Upload], section: Section) {
  claim if section is :slot(index) {
    files.count(file => section_of(file) == section) == load(assigned(files), index)
  }

  if not files.is_empty() { filter_finds_the_load(files[..files.size - 1], section) }
}
