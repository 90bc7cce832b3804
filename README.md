# Document Request Drop Box

An HTTP service that fits a guest's unsorted uploads to a checklist of requested documents, and says
what is still missing. Staff define the slots, and a guest uploads into their own request. Each new
file is matched to a slot, and earlier guesses shift to make room. Staff then confirm the placements,
and download the files under tidy names.

## Running it

    stet build
    export STAFF_TOKEN=$(openssl rand -hex 24)
    STAFF_TOKENS=sam:$STAFF_TOKEN tmp/main &

`STAFF_TOKENS` lists the staff as `name:token` pairs, separated by commas. The server listens on
`HOST` and `PORT` (127.0.0.1:8080), and keeps its data in the folder `DATA` (data).

    URL=http://127.0.0.1:8080 STAFF="Authorization: Bearer $STAFF_TOKEN"
    curl -s $URL/requests -H "$STAFF" -o invitation.json --json '{"title": "Car loan", "slots": [
      {"name": "Identity", "types": ["pdf", "jpg"], "keywords": ["passport", "license"]},
      {"name": "Right to drive", "keywords": ["license"]},
      {"name": "Payslips", "keywords": ["payslip"], "count": 2, "max_bytes": 5000000}]}'
    REQUEST=$URL/requests/$(jq -r .id invitation.json)
    GUEST="Authorization: Bearer $(jq -r .guest_token invitation.json)"

Give the guest that address and token. Their license is guessed to be the identity, and shifts when
their passport comes:

    echo '%PDF-1.7 license' | curl "$REQUEST/files?name=License.pdf" -H "$GUEST" --data-binary @-
    echo '%PDF-1.7 passport' | curl "$REQUEST/files?name=passport_2.pdf" -H "$GUEST" --data-binary @-
    curl -X PUT $REQUEST/files/2/confirmation -H "$STAFF" --json '{"slot": 1}'
    curl $REQUEST/summary -H "$STAFF"

That prints:

    Car loan
    Still missing: 2 files.

    Gaps:
    - Payslips: 2 of 2 missing ("payslip" in its name; at most 5,000,000 bytes)

    Placed:
    - 01-identity.pdf: sent as "passport_2.pdf", confirmed
    - 02-right-to-drive.pdf: sent as "License.pdf", guessed

    Leftovers: none

To download every file under its tidy name:

    curl -s $REQUEST -H "$STAFF" | jq -r '.slots[].files[], .leftovers[] | "\(.number) \(.tidy_name)"' |
      while read -r number name; do curl -sf $REQUEST/files/$number -H "$STAFF" -o "$name"; done

## Routes

| Route | Who | What it does |
|-|-|-|
| `POST /requests` | staff | Makes a request, and returns its `id` and, just this once, its `guest_token` |
| `GET /requests` | staff | Lists them, newest first. Takes `limit`, and `from`, which is the last page's `next` |
| `GET /requests/:id` | both | The report: `fillable`, `complete`, `slots` with their files, `gaps` and `leftovers` |
| `GET /requests/:id/summary` | both | The report as a text file |
| `DELETE /requests/:id` | staff | Deletes it with all of its files |
| `POST /requests/:id/token` | staff | Replaces the guest's token |
| `POST /requests/:id/files?name=…` | both | Uploads the body as a file |
| `GET /requests/:id/files/:number` | both | Downloads a file under its tidy name |
| `DELETE /requests/:id/files/:number` | both | Removes a file that isn't confirmed |
| `PUT /requests/:id/files/:number/confirmation` | staff | Confirms it in `{"slot": n}`, which may be any slot that it fits |
| `DELETE /requests/:id/files/:number/confirmation` | staff | Makes it a guess again |

A slot needs a `name`. It may have `types` (extensions), `keywords` (any one will do), `min_bytes`,
`max_bytes` and a `count`, which is 1 by default. Slots and files are numbered from 1.

A request is `fillable` when its files can satisfy every slot, and `complete` when they're all
confirmed too. A gap's `or_slots` are full slots that a new file could be for instead, since it would
free a guess to shift into the gap. NOTES.md has the finer rules and the limits.

## How sure it is

Proved, of the checklist that every route works through:
- A file is in at most one slot, which is one that it was found to fit, and no slot has more files
  than it asks for. Whether a file's type, size and name fit a slot is only tested.
- Uploading, removing or confirming a file never shifts or removes a confirmed one, and withdrawing
  a confirmation leaves the others alone.
- After every change, no assignment that respects the confirmed placements fills more places.
- A request is fillable exactly when some such assignment satisfies every slot.
- The gaps are just the slots that are short, each with the number of files that it lacks.
- A file leaves the checklist only when it's the one being removed, and a refused change leaves the
  checklist as it was.

It's also proved that a route can look inside a stored request only for staff or for the guest who
signed in under its id. Signing in is only tested.

Checked on every change as the server runs: a guest changes only their own request and never a
confirmation, and only staff add or delete a request or change a token.

Only tested: that matching always finishes, the preference for complete slots, `or_slots`, `complete`,
which changes are refused, tidy names, the JSON and text of the report, and that accepted files
survive crashes, power failures and a full disk.
