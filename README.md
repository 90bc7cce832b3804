# Document Request Drop Box

An HTTP service that fits a guest's unsorted uploads to a checklist of requested documents, and says
what is still missing. Staff define the slots, and a guest uploads into their own request. Each new
file is matched to a slot, and earlier guesses shift to make room. Staff then confirm the placements
or overrule them, and download the files under tidy names.

## Running it

    stet build
    export STAFF_TOKEN=$(openssl rand -hex 24)
    STAFF_TOKENS=sam:$STAFF_TOKEN tmp/main &

`STAFF_TOKENS` lists the staff as `name:token` pairs, separated by commas. The server listens on
`HOST` and `PORT` (127.0.0.1:8080), and keeps its data in the folder `DATA` (data).

    URL=http://127.0.0.1:8080 STAFF="Authorization: Bearer $STAFF_TOKEN"
    curl -s $URL/requests -H "$STAFF" -o invitation.json --json '{"title": "Car loan", "slots": [
      {"name": "Identity", "types": ["pdf", "jpg"], "keywords": ["passport", "license"]},
      {"name": "Right to drive", "keywords": ["license"]},
      {"name": "Payslips", "keywords": ["payslip"], "count": 2, "max_bytes": 5000000}]}'
    REQUEST=$URL/requests/$(jq -r .id invitation.json)
    GUEST="Authorization: Bearer $(jq -r .guest_token invitation.json)"

Give the guest that address and token. Their license is guessed to be the identity, and shifts when
their passport comes:

    echo '%PDF-1.7 license' | curl "$REQUEST/files?name=License.pdf" -H "$GUEST" --data-binary @-
    echo '%PDF-1.7 passport' | curl "$REQUEST/files?name=passport_2.pdf" -H "$GUEST" --data-binary @-
    curl -X PUT $REQUEST/files/2/confirmation -H "$STAFF" --json '{"slot": 1}'
    curl $REQUEST/summary -H "$STAFF"

That prints:

    Car loan
    Still missing: 2 files.

    Gaps:
    - Payslips: 2 of 2 missing ("payslip" in its name; at most 5,000,000 bytes)

    Placed:
    - 01-identity.pdf: sent as "passport_2.pdf", confirmed
    - 02-right-to-drive.pdf: sent as "License.pdf", guessed

    Leftovers: none

A name is only a hint. Here a payslip comes under a name that says nothing, so staff confirm it by
override. Another file only passes for a payslip, so they reject it:

    echo '%PDF-1.7 March' | curl "$REQUEST/files?name=scan001.pdf" -H "$GUEST" --data-binary @-
    echo '%PDF-1.7 blank' | curl "$REQUEST/files?name=payslip_form.pdf" -H "$GUEST" --data-binary @-
    curl -X PUT $REQUEST/files/3/confirmation -H "$STAFF" --json '{"slot": 3, "override": true}'
    curl -X PUT $REQUEST/files/4/rejection -H "$STAFF" --json '{"reason": "This form is blank."}'
    curl $REQUEST/summary -H "$GUEST"

The guest then sees:

    Car loan
    Still missing: 1 file.

    Gaps:
    - Payslips: 1 of 2 missing ("payslip" in its name; at most 5,000,000 bytes)

    Rejected:
    - rejected-4-payslip-form.pdf: sent as "payslip_form.pdf", reason: This form is blank.

    Placed:
    - 01-identity.pdf: sent as "passport_2.pdf", confirmed
    - 02-right-to-drive.pdf: sent as "License.pdf", guessed
    - 03-payslips-3.pdf: sent as "scan001.pdf", confirmed by override

    Leftovers: none

Staff decide that one payslip will do, so they change the slot's count:

    curl -X PUT $REQUEST/slots/3/count -H "$STAFF" --json '{"count": 1}'

That answers with the report, which now has no gaps, and file 3 becomes 03-payslips.pdf. A count of 0
means that the slot isn't needed. A count can't go below the number of files that are confirmed in the
slot (409), so withdraw a confirmation first.

To download every file under its tidy name:

    curl -s $REQUEST -H "$STAFF" |
      jq -r '.slots[].files[], .leftovers[], .rejected[] | "\(.number) \(.tidy_name)"' |
      while read -r number name; do curl -sf $REQUEST/files/$number -H "$STAFF" -o "$name"; done

## Routes

| Route | Who | What it does |
|-|-|-|
| `POST /requests` | staff | Makes a request, and returns its `id` and, just this once, its `guest_token` |
| `GET /requests` | staff | Lists them, newest first. Takes `limit`, and `from`, which is the last page's `next` |
| `GET /requests/:id` | both | The report: `fillable`, `complete`, `slots` with their files, `gaps`, `leftovers` and `rejected` |
| `GET /requests/:id/summary` | both | The report as a text file |
| `DELETE /requests/:id` | staff | Deletes it with all of its files |
| `POST /requests/:id/token` | staff | Replaces the guest's token |
| `PUT /requests/:id/slots/:number/count` | staff | Sets how many files a slot asks for, with `{"count": n}` from 0 to 500. Matches the files again, and returns the report |
| `POST /requests/:id/files?name=…` | both | Uploads the body as a file |
| `GET /requests/:id/files/:number` | both | Downloads a file under its tidy name |
| `DELETE /requests/:id/files/:number` | both | Removes a file that isn't confirmed. Only staff can remove a rejected one |
| `PUT /requests/:id/files/:number/confirmation` | staff | Confirms it in `{"slot": n}`, which may be any slot that it fits. With `"override": true` it needn't fit, but can't be empty |
| `DELETE /requests/:id/files/:number/confirmation` | staff | Matches it again, only where it fits |
| `PUT /requests/:id/files/:number/rejection` | staff | Rejects a file that isn't confirmed, with `{"reason": "…"}`, or replaces its reason |
| `DELETE /requests/:id/files/:number/rejection` | staff | Lifts the rejection, and matches it again |

A slot needs a `name`. It may have `types` (extensions), `keywords` (any one will do), `min_bytes`,
`max_bytes` and a `count`, which is 1 by default and can't start at 0. Slots and files are numbered
from 1.

A keyword is looked for in a file's name before its extension, and needn't be a whole word: "bank"
takes Citibank.pdf. Case, accents and invisible characters are ignored, and a run of punctuation counts
as one space. After that, there are two exceptions:
- A keyword that is just one to three of the letters a to z isn't found directly after one of those
  letters. So "id" takes photo_id.pdf and IDcard.pdf, but not holiday.pdf.
- A keyword that begins with a digit 0 to 9 isn't found directly after such a digit, and one that ends
  with such a digit isn't found directly before one. So "form 1" takes "form 1a.pdf", but not
  "form 10.pdf".

One good occurrence anywhere in the name is enough. The rule has its limit: "id" still takes idea.pdf,
and misses PhotoID.pdf. A saved file keeps the slots that it fitted when it came.

A request is `fillable` when its files can satisfy every slot, and `complete` when they're all
confirmed too. A gap's `or_slots` are full slots that a new file could be for instead, since it would
free a guess that fits the gap. If that guess fits several gaps, those with keywords come first.

A file is `overridden` while it's confirmed in a slot that it doesn't fit. A rejected file is kept and
shown with its `reason`, and the others are matched as if it weren't there. In the staff's list,
`to_review` counts a request's files that are neither confirmed nor rejected.

NOTES.md has the finer rules and the limits.

## How sure it is

The proofs are about calls that return, and take the server library's word for storing rows and
checking tokens.

### Proved

Fitting (src/slots.stet):
- A file fits a slot exactly when its size is within the slot's limits, it has one of the slot's types,
  and its name before the extension has one of the keywords, somewhere that neither exception rules
  out. A new file may be guessed in just those slots.
  How case, accents, punctuation and invisible characters are ignored is only tested, and so are
  telling a type from bytes and which characters count as letters or numbers.
- The check on a new request's keywords (src/requests.stet) refuses it exactly when one has no letter
  or number. The 400, and the field that it names, are only tested.

The checklist (src/checklist.stet, src/matching.stet):
- A file is in at most one slot, and no slot has more files than it asks for. A file is in a slot that
  it doesn't fit only while it's confirmed there by override, and a rejected file is in none.
- Matching always finishes, and then no assignment of the unrejected files that respects the confirmed
  placements fills more places. A request is fillable exactly when some such assignment satisfies every
  slot, and complete exactly when confirmed files alone do.
- After any change, no guess is in a slot without keywords while a slot with keywords that it fits has
  room. So the report doesn't ask for that file again. A request that an earlier version saved may do
  so until its next change.
- An upload is refused just for being a copy or the 501st file. A removal is refused just for a file
  that's missing or confirmed, or for a guest, rejected. A rejection is refused just for one that's
  missing or confirmed, and a withdrawal or a lifting for one that's missing. A confirmation is refused
  just if the file is missing, rejected or confirmed elsewhere, or doesn't fit, or the slot is full of
  confirmed files. An override excuses not fitting, unless the file is empty or there's no such slot.
  A refused change leaves the checklist as it was, and so does a repeated confirmation.
- A count is refused just if there's no such slot, the slots would ask for more than 500 files, or more
  files than that count are confirmed in the slot. Otherwise the slot gets that count, nothing else
  about any slot changes, and every file is kept, with only guesses and leftovers moving. No assignment
  then fills more places under the new counts. Setting the count that a slot has changes nothing.
- The step that empties a slot down to a count takes out just enough guesses, and they're its
  highest-numbered. That it's given the new count, and where those files end up, are only tested.
- A removed file is gone, and no other is. A withdrawn confirmation is gone, and no other confirmed
  file ever shifts. Only confirming a file makes it confirmed.
- A rejection lasts, with its reason, until that file is rejected again, has it lifted or is removed.
  Only rejecting a file makes it rejected. No change alters which slots a file fits.
- No two files of a request share a number, and a number is never used again.

Every route, staff's included, and any that's added later (src/state.stet, src/changes.stet):
- A new request has no files, no count of 0, and no keyword without a letter or a number. An edit keeps
  its title. It keeps the slots, unless it changes one count and keeps every file, confirmation and
  rejection, and adds none.
  It keeps every file, unless it removes one that isn't confirmed and adds none. It keeps every
  confirmed placement, unless it withdraws one and confirms, adds and removes nothing. The same goes
  for the rejections of the files that it keeps, and lifting one. It never rejects a confirmed file.
  A token goes with its request.
- Nothing that a guest does changes a count, or makes, alters or ends a confirmation or a rejection.
  This and the rules just above are also checked as the server runs, and src/state.tests breaks each on
  purpose.
- Every stored request is as full as it can be, so `fillable` is exact for all of them.
- Only one route each can make a checklist, add a file, remove one, confirm one, withdraw a
  confirmation, reject a file, lift a rejection or set a count.
- Only staff add or delete a request, or change a token. package.stet lets only the routes in
  src/requests.stet remove a row. That just `DELETE /requests/:id` deletes a request is only tested.

What's reported (src/report.stet, src/uploads.stet):
- The report shows each file exactly once, in its own slot, among the leftovers or among the rejected,
  in order of number, with its true name, type, size, status, `overridden` and `reason`. It and the
  staff's list have the checklist's `fillable` and `complete`, and the list has the true `to_review`.
- The gaps are just the slots that the report shows short, once each, with the number of files that
  they lack. There are none exactly when it's fillable.
- Once an upload's bytes have arrived, it's stored in the request with their true size, unless it's
  refused as above. A download picks the contents that were stored under that number.

Privacy (src/access.stet, src/privacy.stet):
- Only a token from `STAFF_TOKENS` signs someone in as staff. Anyone else who signs in is the guest
  of a request that was found by its token's hash. That the hash which is looked up is the one of
  the caller's token, and that a good token is accepted, are only tested.
- A route can look inside a stored request only for staff or for that guest.
- Whether another request exists, and whatever it holds, makes no difference to the report, download,
  upload or removal that a guest asks for, or to its refusal, and none of those changes the other
  request. This covers the functions that src/privacy.stet lists, and trusts each handler to pass
  them the real caller. It says nothing of timing, or of the library's file storage and quotas.

### Checked as the server runs

At every change: a guest changes only their own request.

### Only tested

- That no call panics, that each handler passes on what it was sent, and the statuses, JSON and text
  that it sends back. Generated histories go through the real server beside a brute-force model.
- That no reply of any route, byte for byte, tells one guest about another's files, and that a guest
  can't use the routes for staff.
- That the token which is handed out works, and that a replaced one doesn't.
- That accepted files, confirmations, overrides, rejections, liftings, removals and new counts survive
  crashes, power failures and a full disk, and that a request which was saved before overrides opens as
  it was.
- Which slot is guessed, the preference for complete slots, `or_slots`, tidy names and the limits on
  sizes. slow/reject_all.sh, which the gate doesn't run, rejects every file of the largest request.
- That rejecting a file leaves the same guesses and gaps as removing it would.
