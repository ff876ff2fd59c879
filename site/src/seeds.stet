// Where an experiment's chance comes from. It's a port so that a test can know the page's draws.

pub port Seeds {
  next() -> Int
}

pub data RandomSeeds {}

pub RandomSeeds is Seeds {
  fn next(self) -> Int {
    claim Random.below(1 << 48) returned result

    Random.below(1 << 48)
  }
}
