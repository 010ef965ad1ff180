// Works out the sets of replicas that a read could ask, and the risk of each.

part of readquorum

// What the estimates for one read go by.
internal data Evidence {
  // The followed writes, of any key, that a read would have missed at the age of this key.
  lateness: Lateness,
  // The replicas that lack this key's last write, or are in its finding.
  stale: BitSet,
  holders: List<Replica>,
}

// Returns the sets of replicas that this read could ask, quickest first, each with its risk.
internal fn Chooser.options(self, key: [u8], now: Moment) -> List<ReadOption> {
  claim every option in result { @is_sound_option(option) }
  claim ladder.is_quickest_first(result)
  claim @cluster.up_count() == 0 or any widest in result {
    widest.replicas.size == min(@most_askable(), @cluster.read_quorum())
  }

  claim if @can_ask_quorum() {
    any option in result { option.risk == 0 }
  }

  claim every option in result {
    option.estimate == @estimate(@evidence(key, now), option.replicas)
      and option.risk == risk.with_margin(option.estimate, @margin_at(@age(key, now)))
  }

  claim if @replica_limit is some(limit) {
    result == ladder.within(@unlimited_options(key, now), limit)
  } else {
    result == @unlimited_options(key, now)
  }

  var options = @unlimited_options(key, now)
  spec most = min(@most_askable(), @cluster.read_quorum())
  prove most == 0 or any widest in options { widest.replicas.size == most }
  if @replica_limit is some(limit) { options.retain(option => option.replicas.size <= limit) }
  options
}

// A limit only takes sets out of this list, so it can't change an estimate, or how a tie is broken.
internal fn Chooser.unlimited_options(self, key: [u8], now: Moment) -> List<ReadOption> {
  claim every size in 1..=candidates.most_useful(@cluster) {
    any option in result { option.replicas.size == size }
  }

  evidence = @evidence(key, now)
  margin = @margin_at(evidence.lateness.age)
  candidates.ranked(@cluster, @latencies, @search_width).map(candidate => {
    replicas = candidate.replicas
    estimate = @estimate(evidence, replicas)
    ReadOption {
      replicas,
      wait: candidate.wait,
      estimate,
      risk: risk.with_margin(estimate, margin),
    }
  })
}

// The most replicas that an ordinary read may ask.
fn Chooser.most_askable(self) -> Int {
  limit = @replica_limit else return @cluster.up_count()
  min(limit, @cluster.up_count())
}

// A write that seems to be in the future, by another clock, has still been acknowledged.
internal fn Chooser.age(self, key: [u8], now: Moment) -> Duration {
  claim result == max(now - @last_write(key), 0s)

  max(now - @last_writes.latest(key), 0s)
}

internal fn Chooser.evidence(self, key: [u8], now: Moment) -> Evidence {
  claim result.lateness.age == max(now - @last_write(key), 0s)
  claim identical(result.lateness, @followed.delays.lateness(now, @age(key, now)))
  claim every replica: Replica {
    result.stale.has(replica) == (@lacking(key).has(replica) or @findings.of(key).has(replica))
  }

  claim result.holders == @holders(key, now)

  // A slow or lost write may be rare among writes, but it would spoil every read of its own key. So
  // would a replica that an audit found stale, unless it's a holder, which `estimate` allows for.
  stale = set_of(@lacking(key) + @findings.of(key))
  lateness = @followed.delays.lateness(now, @age(key, now))
  Evidence { lateness, stale, holders: @holders(key, now) }
}

fn set_of(replicas: [Replica]) -> BitSet {
  claim every replica: Replica { result.has(replica) == replicas.has(replica) }

  var set = BitSet()
  for replica in replicas { set.add(replica) }
  set
}

// Returns the replicas that the key's last write isn't reported to have reached, if it's followed.
internal fn Chooser.lacking(self, key: [u8]) -> List<Replica> {
  @followed.lacking(key, @last_writes)
}

// The chance that these replicas are all stale, before any margin. Even a holder may lack a write
// that hasn't been reported yet.
internal fn Chooser.estimate(self, evidence: Evidence, replicas: [Replica]) -> Risk {
  spec writes = evidence.lateness.judged + 1

  require replicas.size >= 1

  claim (result == 0) == (replicas.size + @cluster.write_quorum > @cluster.is_up.size)

  // With a holder, it's 1 / (judged + 1), rounded up. Without one, it's as the delays say.
  claim if result > 0 {
    if has_holder(replicas, evidence.holders) {
      (result.units - 1) * writes < 1_000_000 <= result.units * writes
    } else {
      result == evidence.lateness.risk(replicas, evidence.stale)
    }
  }

  if replicas.size >= @cluster.read_quorum() { return 0 }
  if is_any_in(replicas, evidence.holders) { return evidence.lateness.least_risk() }
  evidence.lateness.risk(replicas, evidence.stale)
}
