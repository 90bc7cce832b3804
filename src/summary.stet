// A report as plain text, to keep beside the downloaded files or to send to the guest.
import ./report { FileView, GapView, Report }
import ./slots { Slot, max_file_bytes }

pub fn of(view: Report) -> Text {
  placed = view.slots.flat_map(slot => slot.files)
  var sections: List<Text> = [
    "{one_line(view.title)}\n{verdict(view)}\n",
    section("Gaps", view.gaps.map(gap => gap_line(view, gap))),
  ]
  if not view.rejected.is_empty() {
    sections.push(section("Rejected", view.rejected.map(file => rejected_line(file))))
  }

  sections.extend([
    section("Placed", placed.map(file => "{file_line(file)}, {how_placed(file)}")),
    section(
      "Leftovers",
      view.leftovers.map(file => "{file_line(file)}, {why_left_over(view, file)}"),
    ),
  ])
  sections.join("\n")
}

fn verdict(view: Report) -> Text {
  if view.complete { return "Every slot is filled and confirmed." }
  if view.fillable { return "Every slot is filled, but not all are confirmed." }
  "Still missing: {view.gaps.sum(gap => gap.missing).with_noun("file", "files")}."
}

fn section(heading: Str, lines: [Text]) -> Text {
  if lines.is_empty() { return "{heading}: none\n" }
  "{heading}:\n" + lines.map(line => "- {one_line(line)}\n").join("")
}

// What staff typed may have line breaks, or codes that a terminal would obey.
fn one_line(text: Str) -> Text {
  var line = ""
  for c in text.chars {
    line.push_char(if c.is_unsafe_to_print() { ' ' } else { c })
  }

  line
}

fn gap_line(view: Report, gap: GapView) -> Text {
  wanted = view.slots[gap.slot - 1].wanted
  var line = "{gap.name}: {gap.missing} of {wanted.count} missing ({requirements(wanted)})"
  if not gap.or_slots.is_empty() {
    line += ". A file for {slot_names(view, gap.or_slots)} would also help"
  }

  line
}

fn requirements(slot: Slot) -> Text {
  var parts = List<Text>()
  if not slot.types.is_empty() { parts.push(slot.types.join(" or ")) }
  if not slot.keywords.is_empty() {
    parts.push("{slot.keywords.map(keyword => "\"{keyword}\"").join(" or ")} in its name")
  }

  if slot.min_bytes > 1 { parts.push("at least {slot.min_bytes.with_commas()} bytes") }
  if slot.max_bytes < max_file_bytes { parts.push("at most {slot.max_bytes.with_commas()} bytes") }
  if parts.is_empty() { "any file" } else { parts.join("; ") }
}

fn file_line(file: FileView) -> Text { "{file.tidy_name}: sent as \"{file.name}\"" }

fn rejected_line(file: FileView) -> Text {
  reason = file.reason else panic("a rejected file has a reason")
  "{file_line(file)}, reason: {reason}"
}

fn how_placed(file: FileView) -> Text {
  if file.overridden { "confirmed by override" } else { "{file.status}" }
}

fn why_left_over(view: Report, file: FileView) -> Text {
  if file.fits.is_empty() { "fits no slot" } else { "no room in {slot_names(view, file.fits)}" }
}

fn slot_names(view: Report, numbers: [Int]) -> Text {
  numbers.map(number => view.slots[number - 1].wanted.name).join(" or ")
}
