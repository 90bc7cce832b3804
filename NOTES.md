# Notes

## Open questions
None.

## Rules that must always hold
1. One file fills at most one slot.
2. A slot holds a file that doesn't fit it only while staff have it confirmed there by override, and
   never holds more files than it asks for.
3. A confirmed placement never shifts.
4. No other arrangement of my unrejected files that respects the confirmed ones fills more places, even
   after a count changes. So my request is reported as fillable exactly when some such arrangement
   satisfies every slot, and its gaps are exact for the present counts.
5. No other guest can see or change my files, and no refusal tells me of theirs. My request only ever
   holds files that were uploaded to it, though another guest may upload the same bytes.
6. A file that was accepted is kept, byte for byte, until someone removes it.
7. My report shows each of my files once, where it's placed, and a file's number always means that file.
8. A slot with keywords is never reported short while a file of mine that fits it is only guessed into
   a slot without keywords. A request that an earlier version saved follows this from the next upload,
   removal, confirmation, withdrawal, rejection or new count that changes it.
9. No new request has a count of 0, or a keyword without a letter or a number. A saved one that has
   either still opens.
10. A file that staff rejected fills no slot until they lift the rejection, and nothing that a guest does
    makes, alters or ends a rejection.
11. Only staff change a count. Doing so loses no file, and changes no other slot and nothing else that
    the slot asks for. A count below the number of files that are confirmed in its slot gets 409
    `count_below_confirmed`, and changes nothing.
12. When README.md's commands for downloading end with status 0, I have every file of the report, whole.
13. No file's name, as it's stored or shown, has a mark that changes the direction of text.

## Other rules

### Requests
- There is one office. All staff may see and change every request.
- A guest has one request, and sees all of it. Another guest's gets 404. A token lasts until staff
  replace it or delete the request.
- A request's title and slots can't be edited, apart from the slots' counts. One call removes at most
  one of its files, withdraws one confirmation, lifts one rejection, or changes one count.

### Files and what they fit
- A file named .pdf, .png, .jpg, .jpeg, .gif or .webp has to begin as one of those does, or it gets
  415, and its bytes say which it is. Any other file's type is its extension, which isn't checked
  against its contents. jpeg is the same type as jpg, and tiff as tif.
- A slot's sizes are inclusive. An empty file fits no slot.
- In keywords and names, it makes no difference whether a letter is stored as one character or several,
  but half-width kana differ from full-width ones. Spaces and symbols count as punctuation does, so W-2
  is found in w_2 but not in W2. Numbers such as Ⅱ and ② count as letters do, and so do marks other than
  accents, such as Hindi's vowels.
- The marks that set the direction of text are U+061C, U+200E, U+200F, U+202A to U+202E and U+2066 to
  U+2069. What's left of a name without them is its name for every purpose, including the limits below.
- A file that fits no slot is kept as a leftover. One with the same contents as another in its
  request gets 409, so that one document can't count twice. The message gives the first copy's number
  and name. It says to remove that one if it's a leftover or a guess, and otherwise what staff decided.

### Guesses
- A slot that wants three files has three places, and the service fills as many places as possible. It
  then completes any slot that it can without breaking a complete one or rule 8. It doesn't search for
  the most complete slots, so with counts above 1 another arrangement may complete more.
- A new file goes to a slot that has keywords before one that has none, and otherwise to the first
  with room. Guesses shift only to fill another place, to keep rule 8, to complete a slot, or to make
  way for a confirmation. Confirming a guess where it is shifts nothing, except in a request that an
  earlier version saved, which it may bring into line with rule 8.
- Guesses don't shift in a chain to get a file out of a slot without keywords. Say Identity takes a
  passport or a license, Right to drive a license, and Other anything. After license.pdf and then
  passport.pdf, the passport is in Other, and the gap is Right to drive.

### Confirmations and rejections
- A confirmed file can't be moved, rejected or removed until staff withdraw the confirmation, short of
  their deleting the whole request.
- An override of an empty file, or into a slot that the request lacks, gets 409. A slot number that no
  request could have, below 1 or above 100, gets 400.
- Confirming a rejected file gets `file_is_rejected` before any other 409.
- Repeating a confirmation changes nothing, with or without `override`. Nor does withdrawing a
  confirmation or lifting a rejection that isn't there.
- A rejected file counts toward the limits. Its contents may be sent again once staff have removed it.

### Counts
- Where a lower count makes guesses leave a slot, the highest-numbered go first, and one that left may
  come back by shifting another. Setting the count that a slot already has changes nothing.
- A count that isn't a whole number from 0 to 500 gets 400 before the request or the slot is looked
  for, but a slot number below 1 or above 100 gets 404 first. A body that isn't a JSON object gets 400
  with no field.
- A slot with a count of 0 keeps its number and its place in the report, and is never a gap. Nothing can
  be confirmed in it: that gets `slot_is_full` with "That slot asks for no files.", unless it gets
  `does_not_fit` first. A file's `fits` still lists it. A request whose counts are all 0 is complete.

### Tidy names and the summary
- A tidy name is the slot's number and name, as in 01-passport.pdf. If the slot wants several files,
  it ends in the file's number, as in 03-payslips-7.pdf. A leftover's is like leftover-4-holiday.jpg,
  and a rejected file's like rejected-4-holiday.jpg. Names follow the slot's present count, so a new
  count can rename even a confirmed file.
- In the summary, a line break, a control character or a mark that changes the direction of text is
  shown as a space. The JSON has titles, slots and reasons as they were sent.

### Limits
- A request has at most 100 slots, which ask for at most 500 files in all. It holds at most 500 files
  (409) and 1 GiB (403). A file has at most 100 MiB (413) and an hour to arrive, and its name at most
  255 bytes, with no slash, control character, or line or paragraph separator.
- A title has at most 200 characters, and a slot's name 100. A slot has at most 20 types, and 20
  keywords of 60 characters. A rejection's reason has 1 to 500 characters, and isn't blank.
