import server/scenarios
import ./command { henon_report, with_tool }
import ./signals

fn ranking_for(samples: [F64], count: Int, seed: Int = 1) -> Ranking {
  embedding = Embedding { delay: 1, dimension: 2, window: 4 }
  plan = Plan { embedding, horizon: 1, imitations: count, seed }
  rank(signals.series_of(samples).values, plan) catch _ { panic("too short") }
}

test "chaos ranks first, among as many different imitations as were asked for" {
  count = each(1, 2, 19)
  ranking = ranking_for(signals.henon(200), count)
  expect (ranking.rank, ranking.places()) == (1, count + 1)
  expect Set.of(ranking.imitation_errors.map(error => error.bits())).size == count
}

test "a tie counts against the signal" {
  ranking = Ranking(Segment { start: 0, length: 1 }, 0.5, [0.7, 0.5, 0.2])
  expect (ranking.rank, ranking.p_value()) == (3, 0.75)
}

test "a signal whose imitations are all copies of it ranks last" {
  expect ranking_for(List.filled_by(100, time => F64(time % 2)), 19).rank == 20
}

test "asking for more imitations keeps the earlier ones, and another seed changes them" {
  samples = signals.henon(100)
  expect ranking_for(samples, 5).imitation_errors[..3] == ranking_for(samples, 3).imitation_errors
  expect ranking_for(samples, 3, seed: 2).imitation_errors
    != ranking_for(samples, 3).imitation_errors
}

test "linear noise beats an imitation about half the time" {
  seeds = List.filled_by(60, seed => seed)
  wins = seeds.count(seed => ranking_for(signals.noise(150, 0.7, seed), 1, seed).rank == 1)
  expect 20 <= wins <= 40
}

test "a refusal counts the samples that the segment leaves out" {
  values = signals.henon(104)
  embedding = Embedding { delay: 1, dimension: 1, window: 50 }
  left_out = 104 - imitations.looping_segment(values).length
  _ = rank(values, Plan {
    embedding,
    horizon: 1,
    imitations: 1,
    seed: 1,
  }) catch TooShort(shortage) {
    expect shortage == TooShort { samples: 104, needed: 106 + left_out }
    return
  }

  panic("it wasn't refused")
}

test "the rank is among the requested imitations, and a run can be repeated" with scenarios {
  with_tool(() => {
    first = henon_report("--seed 5 --horizon 2", imitations: 7)
    expect first.contains("Rank        1 of 8 (the signal and 7 imitations, seed 5), p = 0.125\n")
    expect first.contains("2 samples ahead")
    expect henon_report("--seed 5 --horizon 2", imitations: 7) == first
  })
}
