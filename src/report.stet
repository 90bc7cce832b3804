// What callers are told about a request. Slots are numbered from 1 here.
import json { Json }
import ./checklist { Checklist, Upload }
import ./slots { Slot }
import ./state { Request }
import ./tidy_names

pub data Report is Json {
  id: Text,
  title: Text,
  fillable: Bool,
  complete: Bool,  // It's fillable, and every placement is confirmed.
  slots: List<SlotView>,
  gaps: List<GapView>,
  leftovers: List<FileView>,
}

pub data SlotView { number: Int, wanted: Slot, files: List<FileView> }

// A file for one of `or_slots` would do too, since an earlier guess would then shift to this slot.
pub data GapView { slot: Int, name: Text, missing: Int, or_slots: List<Int> }

pub type Status = leftover | guessed | confirmed

pub data FileView is Json {
  number: Int,
  name: Text,
  tidy_name: Text,
  file_type: Text?,
  bytes: Int,
  status: Status,
  slot: Int?,
  fits: List<Int>,  // A leftover that fits some slots is only left over because they're full.
}

pub fn of_request(id: Str, request: Request) -> Report {
  list = request.checklist
  Report {
    id,
    title: request.title,
    fillable: list.is_fillable(),
    complete: list.is_complete(),
    slots: List.filled_by(list.slots.size, slot => {
      SlotView { number: slot + 1, wanted: list.slots[slot], files: files_at(list, slot) }
    }),
    gaps: list.gaps().map(gap => GapView {
      slot: gap.slot + 1,
      name: list.slots[gap.slot].name,
      missing: gap.missing,
      or_slots: gap.stand_ins.map(slot => slot + 1),
    }),
    leftovers: files_at(list, none),
  }
}

fn files_at(list: Checklist, slot: Size?) -> List<FileView> {
  list.files.filter(file => file.placement.slot() == slot).map(file => of_file(list, file))
}

pub fn of_file(list: Checklist, file: Upload) -> FileView {
  FileView {
    number: file.number,
    name: file.description.name,
    tidy_name: tidy_names.of(list.slots, file),
    file_type: file.description.file_type,
    bytes: file.description.size,
    status: match file.placement {
      :leftover => :leftover
      :guessed(_) => :guessed
      :confirmed(_) => :confirmed
    },
    slot: file.placement.slot().map(slot => slot + 1),
    fits: file.fits.map(slot => slot + 1),
  }
}
