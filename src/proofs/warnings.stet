// A lemma about the runs of equal samples, which lets the flat parts be counted a run at a time.
part of warnings

// A whole run's samples are either all stuck or none are, and only its first starts a flat part.
proof fn counts_along_run(samples: [F64], start: Int, end: Int, reached: Int) {
  require is_run(samples, start, end), start <= reached <= end
  require starts_run(samples, start), end == samples.size or starts_run(samples, end)
  claim count_stuck(samples, reached)
    == count_stuck(samples, start) + (if end - start >= 20 { reached - start } else { 0 })
  claim count_flat_starts(samples, reached)
    == count_flat_starts(samples, start) + Int(end - start >= 20 and reached > start)

  if reached > start {
    counts_along_run(samples, start, end, reached - 1)
    prove if end - start >= 20 {
      is_run(samples, min(reached - 1, end - 20), min(reached - 1, end - 20) + 20)
    }
  }
}
