// The subscriptions to each topic, so that a snapshot needn't visit every subscriber, and one that
// isn't news needn't visit any.
must only panic explicitly

import net
import ./coap { Token }
import ./topic { Topic }

pub type Follower = (net.Peer, Token)

// Every member has been given a snapshot whose version is `told_until` or higher.
type Audience { members: Set<Follower> = Set(), told_until: Int }

pub type Followers { by_topic: Map<Topic, Audience> = Map() }

pub spec fn Followers.has(self, topic: Topic, follower: Follower) -> Bool {
  @by_topic.get(topic) is some(audience) and audience.members.has(follower)
}

pub spec fn Followers.told_until(self, topic: Topic) -> Int {
  @by_topic.get(topic)?.told_until else 0
}

pub fn Followers.new() -> Followers {
  claim every topic: Topic {
    every follower: Follower { not result.has(topic, follower) }
  }

  Followers {}
}

// Returns the followers that may lack the snapshot with that version. The caller has to give it to
// them.
pub fn Followers.catch_up(edit self, topic: Topic, version: Int) -> List<Follower> {
  spec before = (old self).told_until(topic)
  claim every follower: Follower {
    result.has(follower) == (@has(topic, follower) and version > before)
  }

  claim every other: Topic {
    every each: Follower { @has(other, each) == (old self).has(other, each) }
  }

  claim if @by_topic.has(topic) { @told_until(topic) == max(before, version) }
  claim every other: Topic {
    other == topic or @told_until(other) == (old self).told_until(other)
  }

  edit audience = @by_topic.get(topic) else return []
  if version <= audience.told_until { return [] }
  audience.told_until = version
  audience.members.keys()
}

// The follower starts with a snapshot that has this version.
pub fn Followers.add(edit self, topic: Topic, follower: Follower, version: Int) {
  claim every other: Topic {
    every each: Follower {
      @has(other, each) == ((old self).has(other, each) or (other == topic and each == follower))
    }
  }

  claim @told_until(topic) <= version
  claim every other: Topic {
    every each: Follower {
      if (old self).has(other, each) { @told_until(other) <= (old self).told_until(other) }
    }
  }

  edit audience = @by_topic.get_or_insert(topic, Audience { told_until: version })
  audience.told_until = min(audience.told_until, version)
  _ = audience.members.add(follower)
}

pub fn Followers.remove(edit self, topic: Topic, follower: Follower) {
  claim every other: Topic {
    every each: Follower {
      @has(other, each)
        == ((old self).has(other, each) and not (other == topic and each == follower))
    }
  }

  claim every other: Topic {
    every each: Follower {
      if @has(other, each) { @told_until(other) == (old self).told_until(other) }
    }
  }

  edit audience = @by_topic.get(topic) else return
  audience.members.swap_remove(follower)
  if audience.members.is_empty() { @by_topic.swap_remove(topic) }
}
