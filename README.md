# Document Request Drop Box

An office asks a client for a dozen documents, and receives a heap of files. This HTTP service sorts
the heap, and says what is still missing. Staff make a request, which is a checklist of slots, and the
client uploads files into it as its guest. The service guesses a slot for each new file, and shifts its
earlier guesses to make room. Staff then confirm the placements or overrule them, and download the files
under tidy names.

## Running it

This example needs `stet`, `curl` 7.82 or later, `jq` and `openssl`. Run its commands in order, in one
shell such as bash, from the top of this project. The first ones build the server, start it and wait
until it answers:

    stet build
    STAFF_TOKEN=$(openssl rand -hex 24)
    STAFF_TOKENS=sam:$STAFF_TOKEN tmp/main &
    SERVER=$! URL=http://127.0.0.1:${PORT:-8080} STAFF="Authorization: Bearer $STAFF_TOKEN"
    curl -fs --retry 30 --retry-delay 1 --retry-connrefused $URL/healthz

`STAFF_TOKENS` lists the staff as `name:token` pairs, separated by commas. The server listens on
`HOST` and `PORT`, which are 127.0.0.1 and 8080 by default. It keeps its data in the folder that `DATA`
names, or else in data/.

Staff make a request with three slots:

    INVITATION=$(curl -s $URL/requests -H "$STAFF" --json '{"title": "Car loan", "slots": [
      {"name": "Identity", "types": ["pdf", "jpg"], "keywords": ["passport", "license"]},
      {"name": "Right to drive", "keywords": ["license"]},
      {"name": "Payslips", "keywords": ["payslip"], "count": 2, "max_bytes": 5000000}]}')
    REQUEST=$URL/requests/$(echo "$INVITATION" | jq -r .id)
    GUEST="Authorization: Bearer $(echo "$INVITATION" | jq -r .guest_token)"

They give the guest that address and token. The guest's license is guessed to be the identity, and
shifts when their passport comes. Staff confirm the passport, and ask for the summary:

    echo '%PDF-1.7 license' | curl "$REQUEST/files?name=License.pdf" -H "$GUEST" --data-binary @-
    echo '%PDF-1.7 passport' | curl "$REQUEST/files?name=passport_2.pdf" -H "$GUEST" --data-binary @-
    curl -X PUT $REQUEST/files/2/confirmation -H "$STAFF" --json '{"slot": 1}'
    curl $REQUEST/summary -H "$STAFF"

The first three commands each print the file as JSON, and the last one prints:

    Car loan
    Still missing: 2 files.

    Gaps:
    - Payslips: 2 of 2 missing ("payslip" in its name; at most 5,000,000 bytes)

    Placed:
    - 01-identity.pdf: sent as "passport_2.pdf", confirmed
    - 02-right-to-drive.pdf: sent as "License.pdf", guessed

    Leftovers: none

A name is only a hint. Here a payslip comes under a name that says nothing, so staff confirm it by
override. Another file only passes for a payslip, so they reject it:

    echo '%PDF-1.7 March' | curl "$REQUEST/files?name=scan001.pdf" -H "$GUEST" --data-binary @-
    echo '%PDF-1.7 blank' | curl "$REQUEST/files?name=payslip_form.pdf" -H "$GUEST" --data-binary @-
    curl -X PUT $REQUEST/files/3/confirmation -H "$STAFF" --json '{"slot": 3, "override": true}'
    curl -X PUT $REQUEST/files/4/rejection -H "$STAFF" --json '{"reason": "This form is blank."}'
    curl $REQUEST/summary -H "$GUEST"

The guest then sees:

    Car loan
    Still missing: 1 file.

    Gaps:
    - Payslips: 1 of 2 missing ("payslip" in its name; at most 5,000,000 bytes)

    Rejected:
    - rejected-4-payslip-form.pdf: sent as "payslip_form.pdf", reason: This form is blank.

    Placed:
    - 01-identity.pdf: sent as "passport_2.pdf", confirmed
    - 02-right-to-drive.pdf: sent as "License.pdf", guessed
    - 03-payslips-3.pdf: sent as "scan001.pdf", confirmed by override

    Leftovers: none

Staff decide that one payslip will do, so they change the slot's count:

    curl -X PUT $REQUEST/slots/3/count -H "$STAFF" --json '{"count": 1}'

That answers with the report, which now has no gaps, and file 3 becomes 03-payslips.pdf. A count of 0
means that the slot isn't needed. A count can't go below the number of files that are confirmed in the
slot (409), so withdraw a confirmation first.

To download every file into the current folder under its tidy name, staff run these commands. They
fetch one file at a time, since the server has no archive of a whole request.

    (
      files=$(report=$(curl -fsS "$REQUEST" -H "$STAFF") && printf %s "$report" | jq -nr 'input |
        .slots[].files[], .leftovers[], .rejected[] | "\(.number) \(.bytes) \(.tidy_name)"') ||
        { echo "Failed to get the report" >&2; exit 1; }
      [ -n "$files" ] || exit 0
      printf '%s\n' "$files" | {
        failed=0
        while read -r number bytes name; do
          part=.$name.part
          curl -fsS "$REQUEST/files/$number" -H "$STAFF" -o "$part" &&
            [ $(wc -c < "$part") -eq "$bytes" ] && [ ! -d "$name" ] && mv -f "$part" "$name" ||
            { echo "Failed to download $name" >&2; rm -f "$part"; failed=1; }
        done
        exit $failed
      }
    )

These end with status 0 only if you have every file of the report, whole, so check that before you
delete the request. They name each file that failed, and still fetch the rest. A file gets its tidy
name only once all of it has come, so a failure leaves alone whatever already had that name.

When you have finished, stop the server:

    kill $SERVER

## Routes

| Route | Who | What it does |
|-|-|-|
| `POST /requests` | staff | Makes a request, and returns its `id` and, just this once, its `guest_token` |
| `GET /requests` | staff | Lists them, newest first. Takes a `limit` of 1 to 200 (50 by default), and `from`, which is the last page's `next` |
| `GET /requests/:id` | both | The report: `fillable`, `complete`, `slots` with their files, `gaps`, `leftovers` and `rejected` |
| `GET /requests/:id/summary` | both | The report as a text file |
| `DELETE /requests/:id` | staff | Deletes it with all of its files |
| `POST /requests/:id/token` | staff | Replaces the guest's token |
| `PUT /requests/:id/slots/:number/count` | staff | Sets how many files a slot asks for, with `{"count": n}` from 0 to 500. Matches the files again, and returns the report |
| `POST /requests/:id/files?name=…` | both | Uploads the body as a file. Marks that set the direction of text are dropped from its name |
| `GET /requests/:id/files/:number` | both | Downloads a file under its tidy name |
| `DELETE /requests/:id/files/:number` | both | Removes a file that isn't confirmed. Only staff can remove a rejected one |
| `PUT /requests/:id/files/:number/confirmation` | staff | Confirms it in `{"slot": n}`, which may be any slot that it fits. With `"override": true` it needn't fit, but can't be empty |
| `DELETE /requests/:id/files/:number/confirmation` | staff | Matches it again, only where it fits |
| `PUT /requests/:id/files/:number/rejection` | staff | Rejects a file that isn't confirmed, with `{"reason": "…"}`, or replaces its reason |
| `DELETE /requests/:id/files/:number/rejection` | staff | Lifts the rejection, and matches it again |

## Slots and keywords

A slot needs a `name`. It may have `types` (extensions), `keywords` (any one will do), `min_bytes`,
`max_bytes` and a `count`, which is 1 by default and can't start at 0. Slots and files are numbered
from 1.

A keyword is looked for in a file's name before its extension, and needn't be a whole word: "bank"
takes Citibank.pdf. Case, accents and invisible characters are ignored, and a run of punctuation counts
as one space. After that, there are two exceptions:
- A keyword that is just one to three of the letters a to z isn't found directly after one of those
  letters. So "id" takes photo_id.pdf and IDcard.pdf, but not holiday.pdf.
- A keyword that begins with a digit 0 to 9 isn't found directly after such a digit, and one that ends
  with such a digit isn't found directly before one. So "form 1" takes "form 1a.pdf", but not
  "form 10.pdf".

One good occurrence anywhere in the name is enough. The rule has its limit: "id" still takes idea.pdf,
and misses PhotoID.pdf. A saved file keeps the slots that it fitted when it came.

Keywords have three more limits:
- The exception for short keywords doesn't cover one with punctuation, so "W-2" takes "interview 2.pdf".
- An apostrophe parts two words, so "driver's license" misses drivers_license.pdf. Give the slot both
  spellings.
- The closer keyword doesn't win. With slots for "passport" and then "passport photo", the file
  "passport photo.pdf" fits both, and is guessed in the first. The photo is then a gap until a passport
  comes, or staff confirm the file there.

## Reading a report

A request is `fillable` when its files can satisfy every slot, and `complete` when they're all
confirmed too. A gap's `or_slots` are full slots that a new file could be for instead, since it would
free a guess that fits the gap. If that guess fits several gaps, those with keywords come first.

A file is `overridden` while it's confirmed in a slot that it doesn't fit. A rejected file is kept and
shown with its `reason`, and the others are matched as if it weren't there. In the staff's list,
`to_review` counts a request's files that are neither confirmed nor rejected.

NOTES.md has the finer rules and the limits.

## Upgrading

Take a backup before you upgrade: stop the server, and copy its data folder. A new version opens the
data of an older one, but once it has saved a request, the older one may no longer start on that data.
Going back then takes the backup.

## How sure it is

What is proved holds for every input, and what is only tested holds for the cases that were tried. The
proofs are about calls that return, and take the server library's word for storing rows and checking
tokens. `stet prove --list-claims` lists them all, and `stet test --scripts` runs the tests.

### The promises in SPEC.md

- **One file fills at most one slot.** This is proved. So is that no slot has more files than it asks
  for, and that a file is in a slot that it doesn't fit only while it's confirmed there by override.
- **A confirmed placement never shifts.** It's proved that no route moves or removes a confirmed file,
  unless staff withdraw the confirmation or delete the whole request.
- **A request is reported as fillable whenever it can be filled.** It's proved that `fillable` is true
  exactly when some arrangement that keeps the confirmed files in place satisfies every slot.
- **Guests never see another guest's files.** It's proved that a route can look inside a request only for
  staff or its own guest, and that another request makes no difference to what a guest gets from a
  report, download, upload or removal. No route can give a request a file that wasn't uploaded to it,
  which is proved so long as src/file_contents.stet offers no way to mark a file again. That a token
  finds the right guest, and that each handler passes on the real caller and sends nothing else, are only
  tested. The proofs say nothing of timing, or of the library's file storage and quotas.
- **Matching fills as much as it can.** It's proved to place as many files as the confirmed ones allow.
  Which slot it guesses is only tested. So is its preference for complete slots, and with counts above 1
  another arrangement may complete more.
- **The report says exactly what is missing.** It's proved to show each file once, where it's placed,
  and to list just the slots that are short, with the number of files that they lack. `or_slots` and the
  summary's text are only tested.
- **Files fit slots by type, size and keywords.** It's proved that a file fits exactly when it meets the
  slot's rules, with the two exceptions for keywords above. Ignoring case, accents and punctuation, and
  telling a type from a file's bytes, are only tested.
- **Staff download the files under tidy names.** It's proved that a download picks the contents that
  were stored under that number. The names and the commands above are only tested.
- **The data is stored.** This is only tested, with crashes, power failures, a full disk and a request
  that an earlier version saved.

### The other rules in NOTES.md

These are proved:
- A rejected file fills no slot. Nothing that a guest does changes a count, a confirmation or a rejection.
- A new count keeps every file, confirmation and rejection, and changes nothing else about the slots. It
  can't go below the slot's confirmed files.
- Short of deleting the request, a change removes at most one file. A file's number is never used again.
- After any change, no guess is in a slot without keywords while a slot with keywords that it fits has
  room.
- A new request has no count of 0, and no keyword without a letter or a number. Telling which characters
  those are is only tested.
- No name that a file is stored under has a mark that changes the direction of text. That such marks are
  dropped and not refused, and that tidy names have none, are only tested.

The server also checks every change as it runs, against the named rules in src/state.stet. One of them,
that a guest changes only their own request, is checked in this way and isn't proved of every route. A
change that breaks a rule gets 500 and saves nothing.

The handlers are only tested: that they pass on what they were sent, save the result, don't panic, and
reply with the right status, JSON and text. Generated histories go through the real server beside a
brute-force model for that. That a guest's token works until it's replaced, and the limits on sizes, are
only tested too.
