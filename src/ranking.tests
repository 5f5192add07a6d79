fn boost(reactions: Size) -> Duration {
  Standing { topic: "news", posted_at: Moment.epoch(), reactions }.score() - Moment.epoch()
}

expect [0, 1, 3, 4, 100, 10_000].map(reactions => boost(reactions)) == [0s, 30m, 30m, 1h, 5h, 50h]
