# Reviews

## 2027-01-07, after counts became changeable

I found no bug in the server, and one fault in a command that README.md gives.

### Tried, on the built server
- 45,000 random uploads, removals, confirmations, overrides, rejections and new counts in 1,500
  requests, beside a brute-force model. Reports, summaries and the list were the same after a restart.
- A stranger and another guest on each route of a request, a replaced token, repeats with an idempotency
  key, 40 copies of one file at once, and 560 uploads from 60 callers into one request.
- Twelve stops and kills while busy, which lost none of 1,538 accepted files and no count. Uploads that
  were cut short, seven-minute transfers, damaged and missing stored files, a journal cut short, data
  behind a link, and two servers on one folder.
- Odd counts, names and first bytes, keywords with some 5,000 pairs of letters that differ in case,
  accents or encoding, the 1 GiB quota, and README.md's commands.
- The largest requests, with long chains of shifts and costly keywords. The slowest call took 0.12 s.

### Fault: README.md's download loop can leave part of a file, and says nothing
- **Input:** Upload an 8 MiB a.pdf and then a small b.pdf, to slots A and B. Overwrite four bytes of the
  first one's stored copy, 6 MiB in, so that its download fails midway. Run the loop under "To download
  every file under its tidy name".
- **Right answer:** Staff are told that 01-a.pdf failed, since they may next delete the request.
- **What happened:** The server rightly broke off the download. The loop printed nothing, ended with
  status 0, and left the first 6 MiB as 01-a.pdf.

### For the owner to decide
README.md or NOTES.md allows each of these, but it could hurt a user. I saw each one.
1. **Should a keyword such as W-2 have to begin a word?** With the keywords "W-2", "I-9" and "P&L", the
   files "interview 2.pdf", "Hawaii 9.jpg" and "shop list.pdf" fill all three slots. The guest is told
   that every slot is filled. The exception for short keywords doesn't cover one with punctuation.
2. **Should guesses shift in a chain to get a file out of Other?** In NOTES.md's example, the guest has
   sent license.pdf and passport.pdf. They're told that a license is missing, and the passport
   downloads as 03-other.pdf.
3. **Should it complete the most slots?** SPEC.md says "as many slots as possible". Take Identity
   ("passport" or "license", count 2), Passport ("passport") and Right to drive ("license"). After
   passport.pdf and license.pdf, two slots are complete. But if the last two slots have counts of 0
   when the files come, and then 1 again, only Identity is. Two files are missing either way.
4. **Should `or_slots` leave out a slot that only helps through another gap?** Take Identity ("passport"
   or "license"), Address ("license" or "bill", count 2) and Utilities ("bill", count 2). After
   license.pdf and bill.pdf, both gaps say "A file for Identity would also help", though the license
   doesn't fit Utilities. passport.pdf then completes Address, and Utilities still lacks 2.
5. **Should more types be checked?** A Windows program's first bytes, named a.docx, fill a slot for docx,
   and staff get them as 01-contract.docx.
6. **Should a guest be able to remove a file that staff uploaded?** They can, until it's confirmed or
   rejected, and it's gone for good.
7. **Should a name with a right-to-left mark be accepted?** It gets 400, for a "slash or control
   character", and the guest can't see the mark.
8. **A count below the slot's confirmed files** gets 409. That's still the open question in NOTES.md.

### What the proofs permit
I planted two slips in a copy of the project, and `stet prove` passed with both. The program has neither.
- A staff route that stores one request's contents over an empty request with the same title and slots.
  It also passed the checks at run time, and the second guest then downloaded the first one's file.
- A route for counts that answers 200 and saves nothing.

## 2027-01-07, again, where the last review didn't look

I found no bug. README.md's download loop, above, is unchanged.

### Tried, on the built server
- Upgrades: 1,700 requests saved by five earlier builds, opened directly and through each build in turn,
  after a stop and after a kill. Every file, token, confirmation and rejection was kept. The build before
  counts refuses data with a count of 0, and harms nothing.
- The unproved rules of matching, by brute force over 60,000 changes. No slot that NOTES.md says is
  completed was left short, no guess shifted needlessly, and no two files shared a tidy name. An upload
  cut the number missing exactly when it fitted a gap or one of the `or_slots`.
- A change during a transfer: a replaced token, a deleted request, a removed file and a new count.
  Resumed downloads, chunked, gzipped and multipart uploads, and one idempotency key for two files.
- Uploads of 100 MiB racing for the quota, the quota after a kill, and the disk being freed after a kill
  during a deletion. A data folder swapped while in use, an older or missing journal, 256 file
  descriptors for 200 callers, and a member of staff taken out of `STAFF_TOKENS`.
- Paging through 3,000 requests made across restarts, while others were made and deleted. A store of
  120,000 files started in 0.6 s, and 50 of the largest requests were listed in 0.01 s. With 40 callers
  fetching a 20 MB summary, another guest waited at most 0.02 s.
- A PDF inside a zip, a mail or a picture, odd JSON, and names as phones and browsers write them.

I didn't try a disk that's really full, or a clock that's set back.

### For the owner to decide
The rules allow each of these, or don't mention it, but it could hurt a user. I saw each one.
1. **Should the closer keyword win?** Take Passport ("passport") and Passport photo ("passport photo").
   After "passport photo.pdf", the guest is told that the photo is missing, with "A file for Passport
   would also help", and it downloads as 01-passport.pdf. "Part II.pdf" goes to Part I in the same way.
2. **Should a guest be able to resend a file under a better name?** scan001.pdf is a leftover, and the gap
   asks for "passport" in the name. The same file as passport.pdf gets 409, which doesn't say which file
   it copies, or that removing that one first would work.
3. **Should an apostrophe part two words?** The keyword "driver's license" misses drivers_license.pdf, and
   "drivers license" misses "Driver's License.pdf". The guest is asked for it again.
4. **Should a folder's stray files fill slots?** Word's lock file, ~$contract.docx, takes Contract if it
   comes first, and the real contract.docx is a leftover. passport.pdf.crdownload fills a slot for
   "passport" that has no types.
5. **Should a JPEG named photo.jfif count as jpg?** Browsers on Windows can save one so. It fits no slot
   for jpg, and nor does a JPEG with no extension.
6. **Should a `from` that isn't a page's `next` get 400?** `GET /requests?from=null` answers with the first
   page, so a script that passes on the last page's `next` never ends.
7. **May confirming a guess where it is shift another, in an old request?** NOTES.md says both that it
   shifts nothing and, in rule 8, that it can. With Payslips (count 3) and Other as commit c2a1e21 saved
   them, confirming the payslip in Payslips moved a second one there from Other. That seems right.
