// Chooses which replicas each read should ask.

pub module

import ./core/cluster { Cluster }

// A replica's number, counted from 0.
pub type Replica = cluster.Replica

pub data Settings {
  // How many replicas hold each key.
  replicas: Size,
  // How many of them have a write by the time that it's acknowledged.
  write_quorum: Int,
}

pub data InvalidQuorum { replicas: Size, write_quorum: Int }
pub data UnknownReplica { replica: Replica }
pub data TooFewUp { up: Size, needed: Int }

InvalidQuorum is Shown {
  fn text(self) -> Text {
    "a write quorum of {@write_quorum} isn't from 1 to {@replicas}"
  }
}

UnknownReplica is Shown {
  fn text(self) -> Text { "there is no replica {@replica}" }
}

TooFewUp is Shown {
  fn text(self) -> Text { "the read needs {@needed} of the replicas up, and has {@up}" }
}

pub type Choice { pub readonly replicas: List<Replica> }

// Chooses replicas for the keys that share one set of them.
pub type Chooser { internal readonly cluster: Cluster }

// Every replica starts as up.
pub fn Chooser.new(settings: Settings) -> Chooser fails InvalidQuorum {
  claim succeeds == (1 <= settings.write_quorum <= settings.replicas)
  claim if succeeds {
    result.cluster.is_up.size == settings.replicas
      and result.cluster.write_quorum == settings.write_quorum
      and every is_up in result.cluster.is_up { is_up }
  }

  Settings { replicas, write_quorum, .. } = settings
  if not 1 <= write_quorum <= replicas { fail InvalidQuorum { replicas, write_quorum } }
  Chooser { cluster: Cluster(replicas, write_quorum) }
}

// Leaves a replica out of every choice until it's marked up again.
pub fn Chooser.mark_down(edit self, replica: Replica) fails UnknownReplica {
  claim succeeds == (0 <= replica < old @cluster.is_up.size)
  claim if succeeds {
    @cluster.is_up == (old @cluster.is_up).with_item_at(replica, false)
  }

  @check_exists(replica)
  @cluster.mark(replica, false)
}

pub fn Chooser.mark_up(edit self, replica: Replica) fails UnknownReplica {
  claim succeeds == (0 <= replica < old @cluster.is_up.size)
  claim if succeeds {
    @cluster.is_up == (old @cluster.is_up).with_item_at(replica, true)
  }

  @check_exists(replica)
  @cluster.mark(replica, true)
}

// Chooses enough replicas to overlap every acknowledged write.
pub fn Chooser.choose_strict(self) -> Choice fails TooFewUp {
  claim succeeds == @has_quorum_up()
  claim if succeeds { @cluster.can_ask(result.replicas) }
  claim if succeeds {
    result.replicas.size + @cluster.write_quorum > @cluster.is_up.size
  }

  up = @cluster.up()
  needed = @cluster.read_quorum()
  if up.size < needed { fail TooFewUp { up: up.size, needed } }
  Choice { replicas: up[..needed] }
}

fn Chooser.check_exists(self, replica: Replica) fails UnknownReplica {
  if not @cluster.has(replica) { fail UnknownReplica { replica } }
}

// True unless the replicas that are down could have acknowledged a write among themselves.
spec fn Chooser.has_quorum_up(self) -> Bool {
  @cluster.is_up.count(is_up => is_up) + @cluster.write_quorum > @cluster.is_up.size
}
