// Where a new casting's seed comes from. A test chooses it, so that it knows what the page should
// be showing.
pub port Seeds {
  next() -> u32
}

pub data RandomSeeds {}

pub RandomSeeds is Seeds {
  fn next(self) -> u32 { u32(Random.below(1_000_000_000)) }
}
