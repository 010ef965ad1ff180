// Chooses which replicas each read should ask.

pub module

import ./core/candidates
import ./core/cluster { Cluster }
import ./core/latencies { Latencies }

// A replica's number, counted from 0.
pub type Replica = cluster.Replica

// How many of the latest reports are kept.
pub type Window = Size where it >= 1

pub data Settings {
  // How many replicas hold each key.
  replicas: Size,
  // How many of them have a write by the time that it's acknowledged.
  write_quorum: Int,
  // The reads that are kept for each replica.
  read_window: Window = 64,
  // Every combination of this many of the quickest replicas is weighed, so each one more can double
  // the cost of a choice. A slower replica is only asked together with all that are quicker.
  search_width: Size = 8,
}

pub data InvalidQuorum { replicas: Size, write_quorum: Int }
pub data UnknownReplica { replica: Replica }
pub data NegativeWait { took: Duration }
pub data TooFewUp { up: Size, needed: Int }

InvalidQuorum is Shown {
  fn text(self) -> Text {
    "a write quorum of {@write_quorum} isn't from 1 to {@replicas}"
  }
}

UnknownReplica is Shown {
  fn text(self) -> Text { "there is no replica {@replica}" }
}

NegativeWait is Shown {
  fn text(self) -> Text { "a read can't take {@took}" }
}

TooFewUp is Shown {
  fn text(self) -> Text { "the read needs {@needed} of the replicas up, and has {@up}" }
}

// The replicas are listed quickest first.
pub type Choice { pub readonly replicas: List<Replica> }

// Chooses replicas for the keys that share one set of them.
pub type Chooser { internal readonly cluster: Cluster, latencies: Latencies, search_width: Size }

// Every replica starts as up.
pub fn Chooser.new(settings: Settings) -> Chooser fails InvalidQuorum {
  claim succeeds == (1 <= settings.write_quorum <= settings.replicas)
  claim if succeeds {
    result.cluster.is_up.size == settings.replicas
      and result.cluster.write_quorum == settings.write_quorum
      and every is_up in result.cluster.is_up { is_up }
  }

  Settings { replicas, write_quorum, .. } = settings
  if not 1 <= write_quorum <= replicas { fail InvalidQuorum { replicas, write_quorum } }
  Chooser {
    cluster: Cluster(replicas, write_quorum),
    latencies: Latencies(replicas, settings.read_window),
    search_width: settings.search_width,
  }
}

// Leaves a replica out of every choice until it's marked up again.
pub fn Chooser.mark_down(edit self, replica: Replica) fails UnknownReplica {
  claim succeeds == (0 <= replica < old @cluster.is_up.size)
  claim if succeeds {
    @cluster.is_up == (old @cluster.is_up).with_item_at(replica, false)
  }

  @check_exists(replica)
  @cluster.mark(replica, false)
}

pub fn Chooser.mark_up(edit self, replica: Replica) fails UnknownReplica {
  claim succeeds == (0 <= replica < old @cluster.is_up.size)
  claim if succeeds {
    @cluster.is_up == (old @cluster.is_up).with_item_at(replica, true)
  }

  @check_exists(replica)
  @cluster.mark(replica, true)
}

// Reports how long one replica took to answer a read. If it timed out, report the time spent.
pub fn Chooser.record_read(edit self, replica: Replica, took: Duration)
    fails UnknownReplica | NegativeWait {
  @check_exists(replica)
  if took < 0s { fail NegativeWait { took } }
  @latencies.record(replica, took)
}

// Chooses the quickest replicas that are enough to overlap every acknowledged write.
pub fn Chooser.choose_strict(self) -> Choice fails TooFewUp {
  claim succeeds == @has_quorum_up()
  claim if succeeds { @cluster.can_ask(result.replicas) }
  claim if succeeds {
    result.replicas.size + @cluster.write_quorum > @cluster.is_up.size
  }

  up = @cluster.up_count()
  needed = @cluster.read_quorum()
  ranked = candidates.ranked(@cluster, @latencies, @search_width)
  quorum = ranked.first_where(candidate => candidate.replicas.size == needed)
    else fail TooFewUp { up, needed }
  Choice { replicas: quorum.replicas }
}

fn Chooser.check_exists(self, replica: Replica) fails UnknownReplica {
  if not @cluster.has(replica) { fail UnknownReplica { replica } }
}

// True unless the replicas that are down could have acknowledged a write among themselves.
spec fn Chooser.has_quorum_up(self) -> Bool {
  @cluster.is_up.count(is_up => is_up) + @cluster.write_quorum > @cluster.is_up.size
}
