# Notes

## Rules that must always hold
1. The founders learn nothing about my answer until the test closes, not even by a count of the
   answers, and nobody else ever does. Whoever uses the browser that I answered in counts as me.
2. I count once, as buying the one plan that leaves me the most value or none, and never above my
   limit. A tie goes to the cheaper plan.
3. Projected revenue is buyers times prices, to the cent.
4. A higher tier is never priced below a lower one.
5. No price list in our grid earns more than the one that we're told is best.
6. A price is listed as undecided just if it isn't the best list's, and a list in our grid with that
   price for that plan earns exactly as much.
7. A test's grid and texts never change, so everyone answers the same question. Once it closes it
   stays closed, and nobody can change its answers.
8. Only we can see or change our tests.
9. Inviting someone never ends a token unless we asked for a new one, and no reply to it tells us
   who has answered.
10. While a join code is set, nobody gets an account without it. The code is in no reply, log or
    saved data.
11. Founders who kept my link can't learn from it what I answered, or whether I did, and nothing
    that they write can run or load anything in my browser.
12. A link works just while its token does, and neither is in the server's log or saved data.
13. When the page says that my answer is saved, exactly the amounts in its boxes are saved, each for
    its own plan, whether I typed them or they were filled in.
14. The amounts that are filled in are exactly the last ones that this browser sent for this
    invitation and was told were saved, each in its own plan's box.
15. We can delete a test however full the server is. Once we're told that it's deleted, nobody can
    see or answer it, even after a crash, and no other test changes.
16. A retry of our request under the same key, within a day, never acts twice.
17. A day after we delete a test or our account, none of those tests' texts or prospects' names is
    in a running server's files. Rule 16 outranks this for a key that an earlier release saved.

## Other rules

### Tests and invitations
- A startup's founders share one account. It may have 100 tests and 20,000 invitations, with 5,000
  in one test.
- A test has no deadline. It stays open until its founders close it.
- A grid's prices may be in any order and may overlap between plans. Lists whose tiers are out of
  order are skipped, and a grid that has no other is refused.
- A title or a prospect's name has up to 200 characters, and a description 4,000. Each text is kept
  as it was sent, with its outer spaces. Wherever a rule speaks of spaces, they're Unicode's.
- A test that an earlier release saved may have a title of only spaces.
- A unit, a plan, or a plan's name or description may be left out, but null gets 400.
- A test has one invitation for each name, ignoring case and outer spaces. A new token can be had
  even in a full test. A closed test refuses both with 409 `test_closed`, whatever the name.

### Answers and the page
- A prospect gives all three limits, which needn't rise with the tier. They're never shown the grid.
- On the page, digits are 0 to 9, and leading zeros and outer spaces are allowed.
- Only the link says whose page it is. No cookie or bearer token that comes with it signs anyone in.
- An ended link is reported before a closed test, that before a wrong amount, and that before a
  lack of room.
- A form of over 64 KiB isn't read, so the page says that it wasn't saved but can't keep its text.
- If a fault leaves it unknown whether an answer was saved, the page says so, and asks for it again.
- A browser keeps its amounts for their 31 days even if the test closes or is deleted. Opening the
  link doesn't extend that, and there's no button to forget them. Amounts that come back twice are
  ignored.

### The report
- A prospect who doesn't answer is left out. No single answer is listed.
- A prospect buys at exactly their limit. Buying nothing isn't a plan, so it doesn't win that tie.
- Of two plans with the same price that leave the same value, a prospect takes the lower tier.
- In a resample, a tie between two rivals is settled as a tie for the best list is.
- The same grid and answers always get the same report, resamples included.
- A report is worked out on each request, so many large ones at once may get 429.

### Retries
- A repeated creation gets the first reply, even if the test has since closed or been deleted. A
  repeated close gets the first reply until the test is deleted, and then 404.
- A refused request doesn't use up its key. Each account's keys are its own.
- A deletion whose key there's no room for goes ahead without it, so its repeat gets 404.
- Answers ignore idempotency keys, since a founder could try a key to learn that someone had used
  it. So a late retry of an answer replaces a newer one.

### Signing up
- The join code has to match exactly, with its case and spaces, and is checked before the name and
  the password. If none is set, one that's sent is ignored.
- With a join code set, a JSON body that's broken or empty gets 403 `bad_join_code`, as a wrong code
  does. JSON that isn't an object, such as `[]` or `null`, gets 415, and so does XML. A body of over
  64 KiB gets 413.
