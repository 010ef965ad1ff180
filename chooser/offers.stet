// Builds what's offered in place of a choice when the target is out of reach.

part of readquorum

// It asks as many replicas as a read may, and is none if there's no option of that size.
fn Chooser.offer(self, options: [ReadOption], key: [u8], now: Moment, target: Risk) -> Choice? {
  proved require options == @options(key, now)

  // It comes with its own risk, is the safest option of its size, and has an offer's audit.
  claim if result is some(offer) {
    any option in options {
      (offer.replicas, offer.risk) == (option.replicas, option.risk)
        and is_safest_of_its_size(option, options, @holders(key, now))
        and offer.ordinary()?.key == key
        and offer.ordinary()?.on_trial == trials.of_offer(option, options, target, @age(key, now))
    }
  }

  // It never passes over a holder that an option of its size has.
  claim if result is some(offer) {
    every option in options {
      if option.replicas.size == offer.replicas.size
          and has_holder(option.replicas, @holders(key, now)) {
        has_holder(offer.replicas, @holders(key, now))
      }
    }
  }

  // A margin can raise different estimates to the same risk of 1, so this goes by the estimate. A
  // set can tie with a holder's just by having missed no write of other keys.
  holders = @holders(key, now)
  most = @most_askable()
  widest = options.filter(option => option.replicas.size == most)
  safest = try widest.min_by(
    option => (option.estimate, not is_any_in(option.replicas, holders), option.wait)
  )
  prove options.has(safest) and is_safest_of_its_size(safest, options, holders)

  on_trial = trials.of_offer(safest, options, target, @age(key, now))
  obstacle: Obstacle = if most < @cluster.up_count() { :replica_limit } else { :too_few_up }
  Choice {
    replicas: safest.replicas,
    risk: safest.risk,
    kind: :offered(OrdinaryRead { key, on_trial }, obstacle),
  }
}
