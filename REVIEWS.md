# Reviews

## 2027-01-07, of 897b57f

I ran the built server, with no browser, and found one bug.

### Bug: a full server won't delete a large test, so it stays full

**Input.** Start with `STET_MEMORY=64M`. From three accounts, create tests with the grid [10], [30],
[50]. Invite 5,000 prospects to each, named `prospect0@example.com` and so on, and send 10, 20, 30
for each, until answers get 507. That took 11 tests and about 54,000 invitations, all within the
quotas. Then, as its founder, send `DELETE /tests/:id` for one of the tests of 5,000.

**The right answer** is 204, with the test gone and its room free for answers. README.md says that
this route deletes the test, its invitations and its answers, and that what's deleted stays in the
files for a day. It warns that a server can fill, but deleting is the only way to make room.

**What it did.**
- It replied 507 `memory`, "the service's memory is full ... so nothing was saved", and the test
  stayed. So did retries, other tests of 5,000 or 1,000, and a try after a restart. Tests of 10 and
  100 were deleted, which freed too little. Every startup's prospects went on getting 507.
- `DELETE /me` replied 204, but that account's tests and answers weren't removed. For the minute
  that I watched, and again after a restart, the log repeated "members.clean_up_removed is stuck ...
  it ran out of memory". Its founder is told nothing of that.
- At 256M, with 11 accounts and 214,000 such invitations, tests of 5,000 got the same 507, before
  and after a restart. The clean-up was stuck until the restart. A test of 1,000 was deleted.
- The server needn't be full. At 64M, take a single test with 5,000 answers, whose names are each
  190 of U+1D160 and a number. Deleting it got 500 `unsure` three times in a row, and it stayed.

Restarting the full servers with `STET_MEMORY=1G` let the deletion through, and answers after it.
With no limit set, on a 24 GB machine, each test of 5,000 that I tried was deleted.

### For the owner to decide

README.md or NOTES.md names each of these gaps. I tried them, and each could hurt a user.

1. **Founders can single out one answer.** Five prospects sent 33, 57, 84. I got new tokens for four,
   sent zeros with those, and closed the test. The report had 5 answers and a best premium price of
   80, on a grid in steps of 10, which is the fifth prospect's limit to within a step. The page only
   tells prospects that founders get "a report on everyone's answers". Should it say more, or should
   the service send the links itself?
2. **A second browser brings back old amounts.** Pat sends 10, 0, 0 from a laptop, and then 10, 0, 60
   from a phone. The laptop shows 10.00, 0.00, 0.00 as "the amounts that you sent earlier", so
   changing one box there undoes the 60 with no warning. The ticket asks for the amounts last sent.
   Should the page say "from this browser"?
3. **A receipt works for whoever has it.** Anyone at Pat's browser sees the amounts. And a receipt
   for 99, 99, 99, which founders can get with a kept link, is shown as Pat's own if it's the only
   one that comes. Planting it takes a site under the same domain. Another site's form got 403.
4. **One account can fill the disk.** Closing one test with the longest texts 20,000 times, each
   under a new `Idempotency-Key`, wrote 722 MB in 14 seconds, and none was refused. Should those
   replies have a quota?
5. **A full server stops more than answers.** On the servers above, the report on a closed test of
   5,000 got 503, and at 64M so did logging in. README.md only warned that nobody could answer.

### What held

- 224 random tests, answered by the page and the API, against a brute-force model in Python. They
  had ties, repeated and unsorted prices, 0 and 1,000,000, replaced answers and no answers. The best
  list, buyers, revenue, stolen sales, undecided prices and filled-in boxes all matched.
- Odd amounts in JSON and in the form, repeated and missing fields, names that differ in case or
  accents, markup in the texts, and links with query strings, escapes and trailing characters.
- Strangers and the wrong kind of token, 3,000 guessed links, a repeated idempotency key, a deleted
  account's name taken again, and forms from other sites, with and without `HOSTS` and a proxy.
- 600 forms racing a close, 32 invitations to one name at once, and a kill in a stream of forms.
- A second server on the same data, and a journal cut short, both refuse to start. A data folder
  that's reached through a link works.
- The largest report took 0.5 seconds. An answer took 9 ms while 15 of those were being asked for.
- Counting the invitations that fit in a 64M server gave a hint of whether 5,000 had answered or
  none (about 8,800 against 9,200). But like runs differed by up to 1,200, so I don't count it.

I didn't wait out a receipt's 31 days, or work out the resampling figures independently.
