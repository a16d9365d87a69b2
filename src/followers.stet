// The subscriptions to each gauge, so that a reading needn't visit every subscriber.
must only panic explicitly

import net
import ./coap { Token }
import ./reading { GaugeName }

pub type Follower = (net.Peer, Token)

pub type Followers { by_gauge: Map<GaugeName, Set<Follower>> = Map() }

pub spec fn Followers.has(self, gauge: GaugeName, follower: Follower) -> Bool {
  @by_gauge.get(gauge) is some(followers) and followers.has(follower)
}

pub fn Followers.new() -> Followers {
  claim every gauge: GaugeName {
    every follower: Follower { not result.has(gauge, follower) }
  }

  Followers {}
}

pub fn Followers.of(self, gauge: GaugeName) -> List<Follower> {
  claim every follower: Follower { result.has(follower) == @has(gauge, follower) }

  (@by_gauge.get(gauge) else return []).keys()
}

pub fn Followers.add(edit self, gauge: GaugeName, follower: Follower) {
  claim every name: GaugeName {
    every each: Follower {
      @has(name, each) == ((old self).has(name, each) or (name == gauge and each == follower))
    }
  }

  _ = @by_gauge.get_or_insert(gauge, Set()).add(follower)
}

pub fn Followers.remove(edit self, gauge: GaugeName, follower: Follower) {
  claim every name: GaugeName {
    every each: Follower {
      @has(name, each) == ((old self).has(name, each) and not (name == gauge and each == follower))
    }
  }

  edit followers = @by_gauge.get(gauge) else return
  followers.swap_remove(follower)
  if followers.is_empty() { @by_gauge.swap_remove(gauge) }
}
