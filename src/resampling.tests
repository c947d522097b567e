import ./sales { count_buyers }

test "each resample draws as many answers as there are" {
  prospects = each(0, 1, 2, 50)
  draws = draw(prospects, 20)
  for resample in 0..20 { expect draws.sum(drawn => Int(drawn[resample])) == prospects }
}

// The proofs take the draws as given. In 1,000 resamples of 10, a prospect is drawn 1,000 times on
// average, and left out of 349 resamples. Four standard errors are 120 and 60.
test "every prospect is as likely to be drawn, and is put back" {
  for drawn in draw(10, 1_000) {
    expect 1_000 - 120 <= drawn.sum(times => Int(times)) <= 1_000 + 120
    expect 349 - 60 <= drawn.count(times => times == 0) <= 349 + 60
  }
}

test "the running tally agrees with counting each resample afresh" (
  lists: List<PriceList>,
  answers: List<Limits>,
) {
  draws = draw(answers.size, 3)
  earned = revenues(lists, answers, draws, 3)
  for resample in 0..3 {
    var drawn = List<Limits>()
    for prospect, limits in answers { drawn.grow_by(draws[prospect][resample], limits) }
    for at, prices in lists {
      expect earned[at][resample] == count_buyers(drawn, prices).revenue(prices)
    }
  }
}
