# Reviews

## 2027-01-07, of 897b57f

I ran the built server, with no browser, and found one bug.

### Bug: a full server won't delete a large test, so it stays full

**Input.** Start with `STET_MEMORY=64M`. From three accounts, create tests with the grid [10], [30],
[50]. Invite 5,000 prospects to each, named `prospect0@example.com` and so on, and send 10, 20, 30
for each, until answers get 507. That took 11 tests and about 54,000 invitations, all within the
quotas. Then, as its founder, send `DELETE /tests/:id` for one of the tests of 5,000.

**The right answer** is 204, with the test gone and its room free for answers. README.md says that
this route deletes the test, its invitations and its answers, and that what's deleted stays in the
files for a day. It warns that a server can fill, but deleting is the only way to make room.

**What it did.**
- It replied 507 `memory`, "the service's memory is full ... so nothing was saved", and the test
  stayed. So did retries, other tests of 5,000 or 1,000, and a try after a restart. Tests of 10 and
  100 were deleted, which freed too little. Every startup's prospects went on getting 507.
- `DELETE /me` replied 204, but that account's tests and answers weren't removed. For the minute
  that I watched, and again after a restart, the log repeated "members.clean_up_removed is stuck ...
  it ran out of memory". Its founder is told nothing of that.
- At 256M, with 11 accounts and 214,000 such invitations, tests of 5,000 got the same 507, before
  and after a restart. The clean-up was stuck until the restart. A test of 1,000 was deleted.
- The server needn't be full. At 64M, take a single test with 5,000 answers, whose names are each
  190 of U+1D160 and a number. Deleting it got 500 `unsure` three times in a row, and it stayed.

Restarting the full servers with `STET_MEMORY=1G` let the deletion through, and answers after it.
With no limit set, on a 24 GB machine, each test of 5,000 that I tried was deleted.

### For the owner to decide

README.md or NOTES.md names each of these gaps. I tried them, and each could hurt a user.

1. **Founders can single out one answer.** Five prospects sent 33, 57, 84. I got new tokens for four,
   sent zeros with those, and closed the test. The report had 5 answers and a best premium price of
   80, on a grid in steps of 10, which is the fifth prospect's limit to within a step. The page only
   tells prospects that founders get "a report on everyone's answers". Should it say more, or should
   the service send the links itself?
2. **A second browser brings back old amounts.** Pat sends 10, 0, 0 from a laptop, and then 10, 0, 60
   from a phone. The laptop shows 10.00, 0.00, 0.00 as "the amounts that you sent earlier", so
   changing one box there undoes the 60 with no warning. The ticket asks for the amounts last sent.
   Should the page say "from this browser"?
3. **A receipt works for whoever has it.** Anyone at Pat's browser sees the amounts. And a receipt
   for 99, 99, 99, which founders can get with a kept link, is shown as Pat's own if it's the only
   one that comes. Planting it takes a site under the same domain. Another site's form got 403.
4. **One account can fill the disk.** Closing one test with the longest texts 20,000 times, each
   under a new `Idempotency-Key`, wrote 722 MB in 14 seconds, and none was refused. Should those
   replies have a quota?
5. **A full server stops more than answers.** On the servers above, the report on a closed test of
   5,000 got 503, and at 64M so did logging in. README.md only warned that nobody could answer.

### What held

- 224 random tests, answered by the page and the API, against a brute-force model in Python. They
  had ties, repeated and unsorted prices, 0 and 1,000,000, replaced answers and no answers. The best
  list, buyers, revenue, stolen sales, undecided prices and filled-in boxes all matched.
- Odd amounts in JSON and in the form, repeated and missing fields, names that differ in case or
  accents, markup in the texts, and links with query strings, escapes and trailing characters.
- Strangers and the wrong kind of token, 3,000 guessed links, a repeated idempotency key, a deleted
  account's name taken again, and forms from other sites, with and without `HOSTS` and a proxy.
- 600 forms racing a close, 32 invitations to one name at once, and a kill in a stream of forms.
- A second server on the same data, and a journal cut short, both refuse to start. A data folder
  that's reached through a link works.
- The largest report took 0.5 seconds. An answer took 9 ms while 15 of those were being asked for.
- Counting the invitations that fit in a 64M server gave a hint of whether 5,000 had answered or
  none (about 8,800 against 9,200). But like runs differed by up to 1,200, so I don't count it.

I didn't wait out a receipt's 31 days, or work out the resampling figures independently.

## 2027-01-07, a second look, of eed7095

The code is the same as above, so that bug and those questions stand. I looked where that review
didn't, with the built server and, to pass time, a simulated one. I found two small bugs. Neither
loses an answer, shows one, or makes a report wrong.

### Bug: a deleted prospect's name stays in the files for more than a day

**Input.** In a scenario, create a test, and invite `quagga@example.com` with the header
`Idempotency-Key: k1`. Answer for them, and send `DELETE /tests/:id`, which gets 204. Then call
`count_files_containing("quagga@example.com")` after each `wait(1h)`.

**The right answer** is 0 from 24 hours on. README.md says that the route deletes the invitations,
and that what's deleted can stay in the files for a day. An operator may promise prospects that.

**What it did.** The name was still there 30 hours after the deletion, and was gone at 31. With no
key it was gone within an hour, and with a key that was three days old, within eight.

### Bug: with a join code set, some unreadable sign-ups get 415 and not 403

**Input.** Start with `JOIN_CODE="correct horse battery"`. Send `POST /join` as `application/json`,
with the body `[]`, `null` or `"x"`. Or send `<a/>` as `application/xml`.

**The right answer** is 403 `bad_join_code`. NOTES.md says that a body that the code can't be read
from gets the same 403, as `{` and an empty body do.

**What it did.** It replied 415 `bad_type`, "a form has to be sent as
application/x-www-form-urlencoded or multipart/form-data". A body of over 64 KiB got 413. Each was
still a refusal, so nobody gets in this way.

### For the owner to decide

README.md or NOTES.md names each of these gaps. I tried them, and each could hurt a user.

1. **Resending an old form undoes a newer answer.** Pat sends 10, 0, 0 and then 10, 0, 60. I sent
   the first form again, as reloading its tab would. The page said "Your answer is saved", with no
   amounts, and the revenue was 10.00 in place of 50.00. Should that page show what it saved?
2. **A report on one answer gives it away.** Pat alone sent 33, 57, 84, on a grid in steps of 10.
   The report's best premium price was 80, and `best` and `undecided` narrowed the other two limits.
   The page promises "a report on everyone's answers". Should a report need a few answers?
3. **Too many receipts stop a client from answering.** With 446 receipts of the longest amounts, or
   561 of ordinary ones, the next form got 431. The page says to try again later, and clears no
   cookie, so that lasts until some expire. A real browser may drop cookies before it has so many.
4. **A shared account can't be taken back.** Logging out ended only that session, and no route
   changes the password. So a founder who leaves can still read the reports, or delete everything.

### What held

- The resampling figures of 82 random tests of 1 to 256 answers, against 10,000 resamples each in
  Python. All 164 counts of wins were within 2.6 standard errors, and the revenue ranges agreed.
  Shuffling the answers changed no report. The largest revenue, near 5 billion, was exact.
- A receipt filled in the boxes after 30 days and 23 hours, and not two hours later (simulated).
- SIGTERM, and a file that couldn't grow, in a stream of forms from 32 callers. The report counted
  exactly as many as were told "saved". Answers were taken again once there was room.
- Removing or replacing the data folder or the journal while in use gets 503, and never "saved".
  A journal that's missing, empty or has a flipped bit stops the start. Damage to the other files
  lost no answer. 286,000 replaced answers and six kills left 2 MB of data.
- Up to 16 of the largest reports at once, at 64M to 1G. Some were refused, but none was wrong, and
  another startup's forms were all saved within 40 ms.
- With no memory limit, deleting tests of 5,000 with the costliest names that I could find took at
  most 1.7 seconds, even on a busy server.
- 32 callers racing each quota got exactly 100 tests, 5,000 invitations and 20,000 invitations.
- Join codes with outer spaces, a line feed, accents, symbols or 5,000 characters, and amounts with
  huge exponents. 112 pairs of a method and a right or mangled link put no token in the log.
- A first answer and a replacement take the same time, with medians of 908 and 911 µs.

There's still no browser here, so the layout and real cookie handling are untried. So are backups.
