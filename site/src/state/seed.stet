// The chance that makes each crop's numbers different from the last one's.
pub fn fresh() -> Int { Random.below(1_000_000_000) }
