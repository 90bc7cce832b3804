# Document Request Drop Box

An office asks a client for a dozen documents, and receives a heap of files. This HTTP service sorts
the heap, and says what is still missing. Staff make a request, which is a checklist of slots, and the
client uploads files into it as its guest. The service guesses a slot for each new file, and shifts its
earlier guesses to make room. Staff then confirm the placements or overrule them, and download the files
under tidy names.

## Running it

This example needs `stet`, `curl` 7.82 or later, `jq` and `openssl`. Run its commands in order, in one
shell such as bash, from the top of this project. The first ones build the server, start it and wait
until it answers:

    stet build
    STAFF_TOKEN=$(openssl rand -hex 24)
    STAFF_TOKENS=sam:$STAFF_TOKEN tmp/main &
    SERVER=$! URL=http://127.0.0.1:${PORT:-8080} STAFF="Authorization: Bearer $STAFF_TOKEN"
    curl -fs --retry 30 --retry-delay 1 --retry-connrefused $URL/healthz

`STAFF_TOKENS` lists the staff as `name:token` pairs, separated by commas. The server listens on
`HOST` and `PORT`, which are 127.0.0.1 and 8080 by default. It keeps its data in the folder that `DATA`
names, or else in data/.

Staff make a request with three slots:

    INVITATION=$(curl -s $URL/requests -H "$STAFF" --json '{"title": "Car loan", "slots": [
      {"name": "Identity", "types": ["pdf", "jpg"], "keywords": ["passport", "license"]},
      {"name": "Right to drive", "keywords": ["license"]},
      {"name": "Payslips", "keywords": ["payslip"], "count": 2, "max_bytes": 5000000}]}')
    REQUEST=$URL/requests/$(echo "$INVITATION" | jq -r .id)
    GUEST="Authorization: Bearer $(echo "$INVITATION" | jq -r .guest_token)"

They give the guest that address and token. The guest's license is guessed to be the identity, and
shifts when their passport comes. Staff confirm the passport, and ask for the summary:

    echo '%PDF-1.7 license' | curl "$REQUEST/files?name=License.pdf" -H "$GUEST" --data-binary @-
    echo '%PDF-1.7 passport' | curl "$REQUEST/files?name=passport_2.pdf" -H "$GUEST" --data-binary @-
    curl -X PUT $REQUEST/files/2/confirmation -H "$STAFF" --json '{"slot": 1}'
    curl $REQUEST/summary -H "$STAFF"

The first three commands each print the file as JSON, and the last one prints:

    Car loan
    Still missing: 2 files.

    Gaps:
    - Payslips: 2 of 2 missing ("payslip" in its name; at most 5,000,000 bytes)

    Placed:
    - 01-identity.pdf: sent as "passport_2.pdf", confirmed
    - 02-right-to-drive.pdf: sent as "License.pdf", guessed

    Leftovers: none

A name is only a hint. Here a payslip comes under a name that says nothing, so staff confirm it by
override. Another file only passes for a payslip, so they reject it:

    echo '%PDF-1.7 March' | curl "$REQUEST/files?name=scan001.pdf" -H "$GUEST" --data-binary @-
    echo '%PDF-1.7 blank' | curl "$REQUEST/files?name=payslip_form.pdf" -H "$GUEST" --data-binary @-
    curl -X PUT $REQUEST/files/3/confirmation -H "$STAFF" --json '{"slot": 3, "override": true}'
    curl -X PUT $REQUEST/files/4/rejection -H "$STAFF" --json '{"reason": "This form is blank."}'
    curl $REQUEST/summary -H "$GUEST"

The guest then sees:

    Car loan
    Still missing: 1 file.

    Gaps:
    - Payslips: 1 of 2 missing ("payslip" in its name; at most 5,000,000 bytes)

    Rejected:
    - rejected-4-payslip-form.pdf: sent as "payslip_form.pdf", reason: This form is blank.

    Placed:
    - 01-identity.pdf: sent as "passport_2.pdf", confirmed
    - 02-right-to-drive.pdf: sent as "License.pdf", guessed
    - 03-payslips-3.pdf: sent as "scan001.pdf", confirmed by override

    Leftovers: none

Staff decide that one payslip will do, so they change the slot's count:

    curl -X PUT $REQUEST/slots/3/count -H "$STAFF" --json '{"count": 1}'

That answers with the report, which now has no gaps, and file 3 becomes 03-payslips.pdf. A count of 0
means that the slot isn't needed. A count can't go below the number of files that are confirmed in the
slot (409), so withdraw a confirmation first.

To download every file into the current folder under its tidy name, staff run these commands. They
fetch one file at a time, since the server has no archive of a whole request.

    (
      files=$(report=$(curl -fsS "$REQUEST" -H "$STAFF") && printf %s "$report" | jq -nr 'input |
        .slots[].files[], .leftovers[], .rejected[] | "\(.number) \(.bytes) \(.tidy_name)"') ||
        { echo "Failed to get the report" >&2; exit 1; }
      [ -n "$files" ] || exit 0
      printf '%s\n' "$files" | {
        failed=0
        while read -r number bytes name; do
          part=.$name.part
          curl -fsS "$REQUEST/files/$number" -H "$STAFF" -o "$part" &&
            [ $(wc -c < "$part") -eq "$bytes" ] && [ ! -d "$name" ] && mv -f "$part" "$name" ||
            { echo "Failed to download $name" >&2; rm -f "$part"; failed=1; }
        done
        exit $failed
      }
    )

These end with status 0 only if you have every file of the report, whole, so check that before you
delete the request. They name each file that failed, and still fetch the rest. A file gets its tidy
name only once all of it has come, so a failure leaves alone whatever already had that name.

When you have finished, stop the server:

    kill $SERVER

## Routes

| Route | Who | What it does |
|-|-|-|
| `POST /requests` | staff | Makes a request, and returns its `id` and, just this once, its `guest_token` |
| `GET /requests` | staff | Lists them, newest first. Takes a `limit` of 1 to 200 (50 by default), and `from`, which is the last page's `next` |
| `GET /requests/:id` | both | The report: `fillable`, `complete`, `slots` with their files, `gaps`, `leftovers` and `rejected` |
| `GET /requests/:id/summary` | both | The report as a text file |
| `DELETE /requests/:id` | staff | Deletes it with all of its files |
| `POST /requests/:id/token` | staff | Replaces the guest's token |
| `PUT /requests/:id/slots/:number/count` | staff | Sets how many files a slot asks for, with `{"count": n}` from 0 to 500. Matches the files again, and returns the report |
| `POST /requests/:id/files?name=…` | both | Uploads the body as a file. Marks that set the direction of text are dropped from its name |
| `GET /requests/:id/files/:number` | both | Downloads a file under its tidy name |
| `DELETE /requests/:id/files/:number` | both | Removes a file that isn't confirmed. Only staff can remove a rejected one |
| `PUT /requests/:id/files/:number/confirmation` | staff | Confirms it in `{"slot": n}`, which may be any slot that it fits. With `"override": true` it needn't fit, but can't be empty |
| `DELETE /requests/:id/files/:number/confirmation` | staff | Matches it again, only where it fits |
| `PUT /requests/:id/files/:number/rejection` | staff | Rejects a file that isn't confirmed, with `{"reason": "…"}`, or replaces its reason |
| `DELETE /requests/:id/files/:number/rejection` | staff | Lifts the rejection, and matches it again |

## Slots and keywords

A slot needs a `name`. It may have `types` (extensions), `keywords` (any one will do), `min_bytes`,
`max_bytes` and a `count`, which is 1 by default and can't start at 0. Slots and files are numbered
from 1.

A keyword is looked for in a file's name before its extension, and needn't be a whole word: "bank"
takes Citibank.pdf. Case, accents and invisible characters are ignored, and a run of punctuation counts
as one space. After that, there are two exceptions:
- A keyword that is just one to three of the letters a to z isn't found directly after one of those
  letters. So "id" takes photo_id.pdf and IDcard.pdf, but not holiday.pdf.
- A keyword that begins with a digit 0 to 9 isn't found directly after such a digit, and one that ends
  with such a digit isn't found directly before one. So "form 1" takes "form 1a.pdf", but not
  "form 10.pdf".

One good occurrence anywhere in the name is enough. The rule has its limit: "id" still takes idea.pdf,
and misses PhotoID.pdf. A saved file keeps the slots that it fitted when it came.

Keywords have three more limits:
- The exception for short keywords doesn't cover one with punctuation, so "W-2" takes "interview 2.pdf".
- An apostrophe parts two words, so "driver's license" misses drivers_license.pdf. Give the slot both
  spellings.
- The closer keyword doesn't win. With slots for "passport" and then "passport photo", the file
  "passport photo.pdf" fits both, and is guessed in the first. The photo is then a gap until a passport
  comes, or staff confirm the file there.

## Reading a report

A request is `fillable` when its files can satisfy every slot, and `complete` when they're all
confirmed too. A gap's `or_slots` are full slots that a new file could be for instead, since it would
free a guess that fits the gap. If that guess fits several gaps, those with keywords come first.

A file is `overridden` while it's confirmed in a slot that it doesn't fit. A rejected file is kept and
shown with its `reason`, and the others are matched as if it weren't there. In the staff's list,
`to_review` counts a request's files that are neither confirmed nor rejected.

NOTES.md has the finer rules and the limits.

## Upgrading

Take a backup before you upgrade: stop the server, and copy its data folder. A new version opens the
data of an older one, but once it has saved a request, the older one may no longer start on that data.
Going back then takes the backup.

## How sure it is

The proofs are about calls that return, and take the server library's word for storing rows and
checking tokens. They cover the rules, and not the handlers that read a call, apply a rule and save the
result. So "refused just for" below is about a call that gets as far as the rule. It may also be refused
for its token, a bad name or body, a file's type or size, the 1 GiB limit or a full disk.

### Proved

Fitting (src/slots.stet, src/requests.stet):
- A file fits a slot exactly when its size is within the slot's limits, it has one of the slot's types,
  and its name has one of the keywords, by the rule and the two exceptions above. A new file may be
  guessed in just those slots.
- The check on a new request's keywords refuses it exactly when one has no letter or number.
- Both leave some jobs to tests: ignoring case, accents, punctuation and invisible characters, telling
  which characters are letters or numbers, and telling a type from a file's bytes.

Names (src/file_names.stet):
- No name that a file is stored under, or that the report gives as its `name`, has a mark that changes
  the direction of text. That such marks are dropped and not refused, and that tidy names have none, are
  only tested.

Matching (src/checklist.stet, src/matching.stet):
- A file is in at most one slot, and no slot has more files than it asks for. A file is in a slot that
  it doesn't fit only while it's confirmed there by override, and a rejected file is in none.
- Matching always finishes, and places as many of the unrejected files as the confirmed ones allow.
  Another arrangement may still complete more slots.
- A request is fillable exactly when some arrangement that keeps the confirmed files in place satisfies
  every slot. It's complete exactly when confirmed files alone do.
- After any change, no guess is in a slot without keywords while a slot with keywords that it fits has
  room. A request that an earlier version saved follows this from its next change.

Changing a request's files (src/checklist.stet, src/uploads.stet):
- An upload is refused just for being a copy or the 501st file. Otherwise it's added with its true size.
  A copy's refusal carries the request's own file with the same contents. Its wording is only tested.
- A removal is refused just for a file that's missing or confirmed, or if a guest asks, rejected. A
  removed file is gone, and no other is.
- A confirmation is refused just for a file that's missing, rejected, confirmed elsewhere or doesn't
  fit, or for a slot that asks for no files or is full of confirmed ones. Only a slot that has a
  confirmed file is refused as the latter. An override excuses not fitting, unless the file is empty or
  there's no such slot. Repeating a confirmation changes nothing.
- Only confirming a file makes it confirmed, and it stays in its slot until that's withdrawn.
- A rejection is refused just for a file that's missing or confirmed. Only rejecting a file makes it
  rejected. That lasts, with its reason, until it's replaced or lifted, or the file is removed.
- Withdrawing a confirmation or lifting a rejection is refused just for a missing file, and otherwise
  ends it.
- A refused change leaves the request as it was. No change alters which slots a file fits.
- No two files of a request share a number, and a number is never used again.

Changing a count (src/checklist.stet):
- A count is refused just if there's no such slot, the slots would ask for more than 500 files, or more
  files than that count are confirmed in the slot. Setting the count that a slot has changes nothing.
- Otherwise the slot gets that count, and nothing else about any slot changes. Every file is kept, only
  guesses and leftovers move, and as many files are placed as the new counts allow.
- Where guesses have to leave the slot, the highest-numbered go first. That's proved just of the step
  which takes them out. That no more leave than have to, and where they end up, are only tested.

Every route, staff's included, and any that's added later (src/state.stet, src/changes.stet):
- A new request has no files, no count of 0, and no keyword without a letter or a number.
- A request's title never changes, and nor do its slots, apart from one count at a time. A new count
  adds no file, and keeps every file, confirmation and rejection.
- Short of deleting the request, a change removes at most one file, which isn't confirmed. It then adds
  none.
- A change withdraws at most one confirmation, and lifts at most one rejection. If it does either, it
  confirms, adds and removes nothing. A confirmed file is never rejected.
- Nothing that a guest does changes a count, or makes, alters or ends a confirmation or a rejection.
- Only staff add or delete a request, or change a token. Deleting a request ends its token.
- Every stored request has as many files placed as it can, so `fillable` is exact for all of them.
- Just one route each runs the code that makes a checklist, adds or removes a file, sets a count, or
  makes or ends a confirmation or a rejection. Only src/requests.stet can delete a request. That just
  `DELETE /requests/:id` does so is only tested.

What's reported (src/report.stet, src/uploads.stet):
- The report shows each file exactly once, in its own slot, among the leftovers or among the rejected,
  in order of number, with its true name, type, size, status, `overridden` and `reason`.
- The report and the staff's list have the true `fillable` and `complete`, and the list has the true
  `to_review`.
- The gaps are just the slots that the report shows short, once each, with the number of files that
  they lack. There are none exactly when it's fillable.
- A download picks the contents that were stored under that number.

Privacy (src/access.stet, src/privacy.stet, src/state.stet):
- Only a token from `STAFF_TOKENS` signs someone in as staff. Anyone else who signs in is the guest
  of a request that was found by its token's hash. That the hash is of the caller's own token, and that
  a good token is accepted, are only tested.
- A route can look inside a stored request only for staff or for that request's guest.
- Another request, whatever it holds, makes no difference to what a guest gets from a report, download,
  upload or removal, and none of those changes it. This trusts each handler to pass on the real caller,
  and says nothing of timing, or of the library's file storage and quotas.
- No route, staff's included, gives a request a file that wasn't uploaded to it. A route that could
  fails the proofs. One that copies or moves a stored file, even one that an earlier version saved, is
  also refused as the server runs. Two guests may each upload the same bytes. An upload marks its file
  with the request in its path, and this trusts src/file_contents.stet to give no way to mark it again.

### Checked as the server runs

Every change is checked for these: a guest changes only their own request, and a request gains only
files that are marked as uploaded to it. The rules under "Every route", apart from the last two, are
checked then as well. A change that breaks one gets 500 and saves nothing, and src/state.tests breaks
each on purpose.

### Only tested

- That no call panics, that each handler passes on what it was sent and saves the result, and the
  statuses, JSON and text that it sends back. Generated histories go through the real server beside a
  brute-force model.
- That no reply of any route, byte for byte, tells one guest about another's files, and that a guest
  can't use the routes for staff.
- That the token which is handed out works, and that a replaced one doesn't.
- That accepted files, confirmations, overrides, rejections, liftings, removals and new counts survive
  crashes, power failures and a full disk, and that a request which was saved before overrides opens as
  it was.
- Which slot is guessed, the preference for complete slots, `or_slots`, tidy names and the limits on
  sizes. slow/reject_all.sh, which the gate doesn't run, rejects every file of the largest request.
- That rejecting a file leaves the same guesses and gaps as removing it would.
- That the commands above for downloading end with status 0 only when every file has come whole.
  test/download.sh runs them as they're written here, against damaged and missing files.
