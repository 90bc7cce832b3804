// What callers are told about a request. Slots are numbered from 1 here.
part report_proof

import json { Json }
import ./checklist { Checklist, Upload, assigned }
import ./matching { load }
import ./slots { Slot }
import ./state { Request }
import ./tidy_names

pub data Report is Json {
  id: Text,
  title: Text,
  fillable: Bool,
  complete: Bool,  // It's fillable, and every placement is confirmed.
  slots: List<SlotView>,
  gaps: List<GapView>,
  leftovers: List<FileView>,
  rejected: List<FileView>,
}

pub data SlotView { number: Int, wanted: Slot, files: List<FileView> }

// A file for one of `or_slots` would do too, since an earlier guess would then shift to this slot.
pub data GapView { slot: Int, name: Text, missing: Int, or_slots: List<Int> }

pub type Status = leftover | guessed | confirmed | rejected

pub data FileView is Json {
  number: Int,
  name: Text,
  tidy_name: Text,
  file_type: Text?,
  bytes: Int,
  status: Status,
  slot: Int?,
  fits: List<Int>,   // A leftover that fits some slots is only left over because they're full.
  overridden: Bool,  // It's confirmed in a slot that it doesn't fit.
  reason: Text?,     // why it's rejected
}

pub fn of_request(id: Str, request: Request) -> Report {
  claim result.id == id and result.title == request.title
  claim result.fillable == request.checklist.is_fillable()
    and result.complete == request.checklist.is_complete()

  // Each file is shown exactly once, where it's placed.
  claim result.slots.size == request.checklist.slots.size and every index, view in result.slots {
    view.number == index + 1
      and view.wanted == request.checklist.slots[index]
      and lists_files_at(view.files, request.checklist.files, :slot(index))
  }

  claim lists_files_at(result.leftovers, request.checklist.files, :leftovers)
  claim lists_files_at(result.rejected, request.checklist.files, :rejected)

  // What it shows agrees with what it says.
  claim every view in result.slots { view.files.size <= view.wanted.count }
  claim result.fillable == every view in result.slots { view.files.size == view.wanted.count }
  claim result.fillable == result.gaps.is_empty()
  claim lists_gaps(result.gaps, result.slots)

  // A guest isn't asked by keyword for a document that sits, unconfirmed, in a slot without any.
  claim if checklist.hides_no_file(request.checklist.slots, request.checklist.files) {
    every gap in result.gaps { not is_already_sent(gap, result.slots) }
  }

  list = request.checklist
  Report {
    id,
    title: request.title,
    fillable: list.is_fillable(),
    complete: list.is_complete(),
    slots: List.filled_by(list.slots.size, slot => {
      SlotView { number: slot + 1, wanted: list.slots[slot], files: files_at(list, :slot(slot)) }
    }),
    gaps: list.gaps().map(gap => GapView {
      slot: gap.slot + 1,
      name: list.slots[gap.slot].name,
      missing: gap.missing,
      or_slots: gap.stand_ins.map(slot => slot + 1),
    }),
    leftovers: files_at(list, :leftovers),
    rejected: files_at(list, :rejected),
  }
}

// One line of the staff's list of requests.
pub data Overview { id: Text, title: Text, fillable: Bool, complete: Bool, to_review: Int }

pub fn overview(id: Str, request: Request) -> Overview {
  claim result.id == id and result.title == request.title
  claim result.fillable == request.checklist.is_fillable()
    and result.complete == request.checklist.is_complete()
  claim result.to_review
    == request.checklist.files.count(file => file.placement is :leftover | :guessed(_))

  Request { title, checklist } = request
  Overview {
    id,
    title,
    fillable: checklist.is_fillable(),
    complete: checklist.is_complete(),
    to_review: checklist.files.count(file => not file.placement.is_decided()),
  }
}

// Where in the report a file is listed.
type Section = slot(Size) | leftovers | rejected

fn section_of(file: Upload) -> Section {
  match file.placement {
    :guessed(slot) | :confirmed(slot) => :slot(slot)
    :leftover => :leftovers
    :rejected(_) => :rejected
  }
}

fn files_at(list: Checklist, section: Section) -> List<FileView> {
  claim lists_files_at(result, list.files, section)
  claim if section is :slot(index) { result.size == load(assigned(list.files), index) }

  proof filter_finds_the_load(list.files, section)
  list.files.filter(file => section_of(file) == section).map(file => of_file(list, file))
}

pub fn of_file(list: Checklist, file: Upload) -> FileView {
  claim shows(result, file)

  FileView {
    number: file.number,
    name: file.description.name,
    tidy_name: tidy_names.of(list.slots, file),
    file_type: file.description.file_type,
    bytes: file.description.size,
    status: match file.placement {
      :leftover => :leftover
      :guessed(_) => :guessed
      :confirmed(_) => :confirmed
      :rejected(_) => :rejected
    },
    slot: file.placement.slot().map(slot => slot + 1),
    fits: file.fits.map(slot => slot + 1),
    overridden: file.is_overridden(),
    reason: if file.placement is :rejected(reason) { reason } else { none },
  }
}
