import ./fixtures

test "every number is reported, and times are in samples even if the curve is thinned" {
  found = fixtures.thinned_analysis()
  expected = """
    Samples     900
    Delay       7 samples (first minimum of mutual information)
    Window      neighbors are more than 33 samples apart
    Dimension   2 (first with at most 1% false neighbors)
                false neighbors from dimension 1 up: 62.5% 0.4%
    Exponent    0.05 per sample, or 0.2 per unit of time
                straight from 10 to 50 samples, where distances grow 7.4 times
    Prediction  error 0.25 standard deviations, 6 samples ahead, on samples 13 to 852
                imitations' errors are 0.125 to 0.9
    Rank        2 of 5 (the signal and 4 imitations, seed 42), p = 0.4
    Verdict     inconclusive
                (it takes 19 imitations or more to reach p = 0.05)
    """
  expect text(Findings { analysis: found }, 0.25)
    == "{expected}\n\n{plot.draw(found.separation.curve, found.separation.estimate)}"
}

test "an exponent that's withheld has a reason, and no rate" {
  (reason, words) = each(
    (exponent.Reason.curve_too_short, "neighbors weren't followed for long enough: see --steps"),
    (
      exponent.Reason.curve_too_thin,
      "the curve was thinned too much to show a short stretch: lower --steps",
    ),
    (exponent.Reason.scattered_at_once, "neighbors scatter at once, as they do in noise"),
    (exponent.Reason.no_separation, "neighbors hardly separate, as in regular motion"),
    (exponent.Reason.no_straight_stretch, "neighbors separate, but not for long at a steady rate"),
  )

  found = fixtures.thinned_analysis(:withheld(reason))
  expect exponent_lines(found.separation, 0.25)
    == ["none, as no straight, rising stretch lasts 28 samples or more", "({words})"]
}

test "a given stretch that doesn't qualify is told what's wrong with it" {
  (flaw, words) = each(
    (
      exponent.Flaw.too_early,
      "it starts before 8 samples, while pairs hold what they were matched on",
    ),
    (exponent.Flaw.too_few_points, "it has fewer than five of the curve's points"),
    (exponent.Flaw.too_short, "its points span less than 28 samples: see --min-stretch"),
    (exponent.Flaw.ends_too_soon, "it has to end at least 2.5 times as late as it starts"),
    (exponent.Flaw.rises_too_little, "it rises by less than 1"),
    (
      exponent.Flaw.too_near_unrelated,
      "it doesn't stay at least 1 below the level of unrelated points",
    ),
    (
      exponent.Flaw.not_straight,
      "it strays from its fitted line by more than 0.1, or 5% of its rise",
    ),
  )

  found = fixtures.thinned_analysis(:withheld(:given_stretch(flaw)))
  expect exponent_lines(found.separation, 0.25)
    == ["none, as the given stretch isn't a long enough, straight rise", "({words})"]
}

test "neither an exponent nor a good rank is called chaos by itself" {
  last = Analysis {
    ..fixtures.thinned_analysis(),
    ranking: fixtures.ranking_among(List.filled(19, 0.1)),
  }

  expect text(Findings { analysis: last }, none).contains("""
    Verdict     inconclusive
                (it doesn't clearly beat its imitations, so distrust the exponent)
    """)

  first = Analysis {
    ..fixtures.thinned_analysis(:withheld(:no_separation)),
    ranking: fixtures.ranking_among(List.filled(19, 0.9)),
  }

  expect text(Findings { analysis: first }, none).contains("""
    Verdict     structure, but no evidence of chaos
                (it beats its imitations, but has no exponent)
    """)
}
