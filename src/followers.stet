// The subscriptions to each gauge, so that a reading needn't visit every subscriber, and one that
// isn't news needn't visit any.
must only panic explicitly

import net
import ./coap { Token }
import ./reading { GaugeName }

pub type Follower = (net.Peer, Token)

// Every member has been given a reading that was measured at `told_until` or later.
type Audience { members: Set<Follower> = Set(), told_until: Moment }

pub type Followers { by_gauge: Map<GaugeName, Audience> = Map() }

pub spec fn Followers.has(self, gauge: GaugeName, follower: Follower) -> Bool {
  @by_gauge.get(gauge) is some(audience) and audience.members.has(follower)
}

pub spec fn Followers.told_until(self, gauge: GaugeName) -> Moment {
  @by_gauge.get(gauge)?.told_until else Moment.epoch()
}

pub fn Followers.new() -> Followers {
  claim every gauge: GaugeName {
    every follower: Follower { not result.has(gauge, follower) }
  }

  Followers {}
}

// Returns the followers that may lack a reading from that time. The caller has to give it to them.
pub fn Followers.catch_up(edit self, gauge: GaugeName, measured_at: Moment) -> List<Follower> {
  spec before = (old self).told_until(gauge)
  claim every follower: Follower {
    result.has(follower) == (@has(gauge, follower) and measured_at > before)
  }

  claim every name: GaugeName {
    every each: Follower { @has(name, each) == (old self).has(name, each) }
  }

  claim if @by_gauge.has(gauge) { @told_until(gauge) == max(before, measured_at) }
  claim every name: GaugeName {
    name == gauge or @told_until(name) == (old self).told_until(name)
  }

  edit audience = @by_gauge.get(gauge) else return []
  if measured_at <= audience.told_until { return [] }
  audience.told_until = measured_at
  audience.members.keys()
}

// The follower starts with a reading from `measured_at`.
pub fn Followers.add(edit self, gauge: GaugeName, follower: Follower, measured_at: Moment) {
  claim every name: GaugeName {
    every each: Follower {
      @has(name, each) == ((old self).has(name, each) or (name == gauge and each == follower))
    }
  }

  claim @told_until(gauge) <= measured_at
  claim every name: GaugeName {
    every each: Follower {
      if (old self).has(name, each) { @told_until(name) <= (old self).told_until(name) }
    }
  }

  edit audience = @by_gauge.get_or_insert(gauge, Audience { told_until: measured_at })
  audience.told_until = min(audience.told_until, measured_at)
  _ = audience.members.add(follower)
}

pub fn Followers.remove(edit self, gauge: GaugeName, follower: Follower) {
  claim every name: GaugeName {
    every each: Follower {
      @has(name, each) == ((old self).has(name, each) and not (name == gauge and each == follower))
    }
  }

  claim every name: GaugeName {
    every each: Follower {
      if @has(name, each) { @told_until(name) == (old self).told_until(name) }
    }
  }

  edit audience = @by_gauge.get(gauge) else return
  audience.members.swap_remove(follower)
  if audience.members.is_empty() { @by_gauge.swap_remove(gauge) }
}
