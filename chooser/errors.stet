// What the public calls fail with, and how each error reads.

part of readquorum

pub data InvalidQuorum { replicas: Size, write_quorum: Int }
pub data InvalidLimit { limit: Int }
pub data UnknownReplica { replica: Replica }
pub data NegativeWait { took: Duration }
pub data TooFewUp { up: Size, needed: Int }

// The handle came from a Chooser with another start time, so here it would name some other write.
pub data ForeignWrite { chooser_start: Moment }

// A whole read quorum was stale, so the store doesn't keep its write quorum, or has lost a write.
pub data QuorumWasStale {}

InvalidQuorum is Shown {
  fn text(self) -> Text {
    "a write quorum of {@write_quorum} isn't from 1 to {@replicas}"
  }
}

InvalidLimit is Shown {
  fn text(self) -> Text { "a limit of {@limit} would leave a read no replica to ask" }
}

UnknownReplica is Shown {
  fn text(self) -> Text { "there is no replica {@replica}" }
}

NegativeWait is Shown {
  fn text(self) -> Text { "a read can't take {@took}" }
}

TooFewUp is Shown {
  fn text(self) -> Text { "the read needs {@needed} of the replicas up, and has {@up}" }
}

ForeignWrite is Shown {
  fn text(self) -> Text {
    "the write was followed by another Chooser, started at {@chooser_start}"
  }
}

QuorumWasStale is Shown {
  fn text(self) -> Text {
    "an acknowledged write is on fewer replicas than the write quorum"
  }
}

// Too few replicas are up to meet the target, or the replica limit allows too few. If a riskier
// answer is better than none, use `safest`, which asks as many as it may, and is none only when
// every replica is down.
pub data OutOfReach { safest: Choice? }

OutOfReach is Shown {
  fn text(self) -> Text {
    safest = @safest else return "every replica is down"
    if safest.kind is :offered(_, :replica_limit) {
      return "with a replica limit of {safest.replicas.size}, the risk can't get below {safest.risk}"
    }

    "the replicas that are up can't get the risk below {safest.risk}"
  }
}
