// Remembers when keys were last written, in bounded memory.

// Keys are kept in two generations. When the newer one is full, the older one is dropped.
pub type LastWrites {
  pub readonly capacity: Int,
  newer: Map<List<u8>, Moment>,
  older: Map<List<u8>, Moment>,
  // No write that's been forgotten, or that came before the start, is later than this.
  pub readonly horizon: Moment,
}
  claim 1 <= @capacity and @newer.size <= @capacity and @older.size <= @capacity

// The times between which a key was last written. There's no earliest if none of its writes is
// remembered.
pub data Bounds { earliest: Moment?, latest: Moment }

pub fn Bounds.has(self, at: Moment) -> Bool { (@earliest else at) <= at <= @latest }

pub fn LastWrites.new(capacity: Int, start: Moment) -> LastWrites {
  require capacity >= 1

  claim every key: List<u8> { result.latest(key) == start }

  LastWrites { capacity, newer: Map(), older: Map(), horizon: start }
}

// Returns when the key was last written. Where that isn't known, it's the latest that it could be.
pub fn LastWrites.latest(self, key: [u8]) -> Moment {
  max(@horizon, max(@newer.get(key) else @horizon, @older.get(key) else @horizon))
}

pub fn LastWrites.bounds(self, key: [u8]) -> Bounds {
  var earliest: Moment? = @newer.get(key)
  if @older.get(key) is some(at) { earliest = max(earliest else at, at) }
  Bounds { earliest, latest: @latest(key) }
}

pub fn LastWrites.remembers(self, key: [u8]) -> Bool { @newer.has(key) or @older.has(key) }

pub spec fn LastWrites.keys(self) -> [List<u8>] { @newer.keys() + @older.keys() }

// Writes may be reported in any order. Returns true if it dropped a generation of keys.
pub fn LastWrites.record(edit self, key: [u8], at: Moment) -> ignorable Bool {
  claim every other: List<u8> {
    @latest(other)
      == max(@horizon, max((old self).latest(other), if other == key { at } else { @horizon }))
  }

  claim @horizon >= old @horizon and (result or @horizon == old @horizon)

  is_full = @newer.size == @capacity and not @newer.has(key)
  if is_full { @forget_older() }
  edit latest = @newer.get_or_insert(key, at)
  latest = max(latest, at)
  is_full
}

fn LastWrites.forget_older(edit self) {
  claim @newer.size == 0 and @capacity == old @capacity
  claim every key: List<u8> { @latest(key) == max((old self).latest(key), @horizon) }

  for _, at in @older {
    // The prover finds these by itself here, but not in a program that imports the package.
    invariant @horizon >= old @horizon
    invariant every key, written in @older { _rest.has(key) or written <= @horizon }

    @horizon = max(@horizon, at)
  }

  @older = replace(edit @newer, Map())
}
