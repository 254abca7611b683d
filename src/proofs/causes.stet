part of causes

// A day's first verdicts are clear no more often than its final ones.
proof fn was_dimmed_too(
  day: [Comparison],
  before: [Verdict],
  after: [Verdict],
  first: Int,
  last: Int,
  level: Int,
) {
  require after.size == before.size and every i, verdict in before {
    if verdict.sighting is :clear { after[i].sighting is :clear }
  }

  claim if stays_dimmed(day, after, first, last, level) {
    stays_dimmed(day, before, first, last, level)
  }
}
