# Notes

## Open questions
SPEC.md is a short brief. These are the places where it's silent, and what was decided.

1. **Does "see nothing" include how many have answered?** Taken as yes. While a test is open, no
   reply to its founders depends on who has answered or what they said.
2. **Do founders see single answers once it closes?** Taken as no: they get the report alone. But a
   report on very few answers says much about each, and founders hand out the tokens, so they could
   pad a test with answers of their own. Should a report need a minimum of real prospects?
3. **Who picks the grid?** The founders do, when they create the test. A grid made from the answers
   would show what prospects said.
4. **When does a test close?** When its founders close it. There's no deadline.
5. **Does a prospect buy at exactly their limit?** Yes, since it's "the most they'd pay". Buying
   nothing isn't a plan, so it doesn't win that tie.

## Rules that must always hold
1. The founders learn nothing about my answer until the test closes, and nobody else ever does.
2. I count once, as buying the one plan that leaves me the most value or none, and never above my
   limit. A tie goes to the cheaper plan.
3. Projected revenue is buyers times prices, to the cent.
4. A higher tier is never priced below a lower one.
5. No price list in our grid earns more than the one that we're told is best.
6. Once our test closes it stays closed, and nobody can change its grid or its answers.
7. Only we can see or change our tests.
