# Notes

## Open questions
- Rules 18 and 19 clash for a key that an earlier release saved, since it holds the whole reply and
  the store can't drop that but keep the key. Rule 19 wins, so on the day after the upgrade a
  deleted text can stay for up to an hour more. Is that all right?

## Rules that must always hold
1. The founders learn nothing about my answer until the test closes, and nobody else ever does.
2. I count once, as buying the one plan that leaves me the most value or none, and never above my
   limit. A tie goes to the cheaper plan.
3. Projected revenue is buyers times prices, to the cent.
4. A higher tier is never priced below a lower one.
5. No price list in our grid earns more than the one that we're told is best.
6. Once our test closes it stays closed, and nobody can change its grid or its answers.
7. Only we can see or change our tests.
8. Inviting someone never ends a token unless we asked for a new one, and no reply to it tells us
   who has answered.
9. A price is listed as undecided just if it isn't the best list's, and a list in our grid with that
   price for that plan earns exactly as much.
10. While a join code is set, nobody gets an account without it. The code is in no reply, log or
    saved data.
11. Founders who kept my link can't learn from it what I answered, or whether I did, and nothing
    that they write can run or load anything in my browser.
12. When the page says that my answer is saved, exactly the amounts that I typed are saved, each for
    the plan that I typed it for.
13. A link works just while its token does, and neither is in the server's log or saved data.
14. A test's texts never change, so everyone answers the same question.
15. The amounts that are filled in are exactly ones that I sent for this invitation and was told
    were saved, each in its own plan's box.
16. Sending the filled-in form untouched saves just the amounts that it shows, and I still count
    once.
17. We can delete a test however full the server is. Once we're told that it's deleted, nobody can
    see or answer it, even after a crash, and no other test changes.
18. A day after we delete a test or our account, none of those tests' texts or prospects' names is
    in a running server's files.
19. A retry of our request under the same key, within a day, never acts twice.

## Other rules
- While a test is open, its founders don't see even how many have answered.
- Once it closes they get the report alone, and no single answer, though a report on very few
  answers says much about each. The form always says so, and that founders can send answers.
- The service sends no tokens itself. Founders hand them out, so they can answer for anyone by
  keeping a token or asking for a new one, and can zero all answers but one to learn that one.
- The founders pick the grid when they create the test, since one made from the answers would show
  what prospects said.
- A test closes when its founders close it. There's no deadline.
- A prospect buys at exactly their limit. Buying nothing isn't a plan, so it doesn't win that tie.
- Of two plans with the same price that leave the same value, a prospect takes the lower tier.
- Of lists that earn the same, the best has the lowest basic price, then standard, then premium.
- In a resample the best list keeps a tie, and a tie between other lists is settled as above.
- A grid's prices may be in any order and may overlap between plans. Lists whose tiers are out of
  order are skipped, and a grid that has no other is refused. A price may be 0.
- A prospect gives all three limits, which needn't rise with the tier. They're never shown the grid.
- A prospect can replace their answer until the close, but can't read it back from the server, since
  the founders may have kept the token. So the boxes are filled in only with what that browser last
  sent and was told was saved, even if an answer from elsewhere has replaced it since.
- Whoever uses that browser counts as that prospect, in rules 1 and 11 too. The form always says
  that it remembers, and there's no button to forget.
- A browser keeps those amounts for 31 days from that answer, even if the test closes or is deleted.
  Opening the link doesn't extend that. Amounts that come back altered, or twice, are ignored.
- A late retry of an answer replaces a newer one. That route ignores idempotency keys, since a
  founder could try a key to learn that someone had used it.
- A test has one invitation for each name, ignoring case and outer spaces. A new token can be had
  even in a full test. A closed test refuses both with 409 `test_closed`, whatever the name.
- A token stops working as soon as its test, or its founder's account, is deleted.
- A prospect who doesn't answer is left out of the report.
- The same grid and answers always get the same report, resamples included.
- A startup's founders share one account. It may have 100 tests and 20,000 invitations, with 5,000
  in one test. A title or a prospect's name has up to 200 characters, and a description 4,000.
- A repeated creation gets the first reply, even if the test has since closed or been deleted. A
  repeated close gets the first reply until the test is deleted, and then 404.
- A deletion whose key there's no room for goes ahead without it, so its repeat gets 404.
- The join code has to match exactly, with its case and spaces. It's checked before the name and the
  password, and a body that it can't be read from gets the same 403. If none is set, one that's sent
  is ignored.
- A report is worked out on each request, so many large ones at once may get 429.
- Once 70% of the server's memory is in use, every answer gets 507, whether it's new or not.
- A new title can't be all spaces, which are Unicode's, as for a name. An older test may have one.
- A unit, a plan, or a plan's name or description may be left out, but null gets 400. Each text is
  kept as it was sent, with its outer spaces.
- On the page, digits are 0 to 9, leading zeros are allowed, and an outer space is any of Unicode's.
- Only the link says whose page it is. No cookie or bearer token that comes with it signs anyone in.
- An ended link is reported before a closed test, that before a wrong amount, and that before a
  lack of room.
- A form of over 64 KiB isn't read, so the page says that it wasn't saved but can't keep its text.
- If a fault leaves it unknown whether an answer was saved, the page says so, and asks for it again.
  The link is then still filled in with the amounts from before.
