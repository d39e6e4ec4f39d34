// Watches the creek's flow for the signs that begin and end a storm.
import ./rig { LitersPerSecond }

pub type HoldMinutes = Int where 0 <= it <= 10_080

pub data Trigger { start: LitersPerSecond, stop: LitersPerSecond, hold: HoldMinutes }
  where stop <= start

pub type Creek =
  | high       // enough to begin a storm
  | settled    // low for long enough to end one
  | unsettled  // neither, so a storm goes on and so does a wait for one

pub type Watch {
  pub readonly trigger: Trigger,
  low_since: Size? = none,  // the first of the latest wakes that all saw the flow below `stop`
  pub readonly seen: ProofOnly<List<Sighting>> = proof_only([]),  // what every wake saw
}
  claim if @low_since is some(since) {
    any at in 0..@seen.size {
      @seen[at].minute == since and stayed_below(@seen, at, @trigger.stop)
    }
  }

  claim every at in 0..@seen.size {
    if stayed_below(@seen, at, @trigger.stop) and is_in_order(@seen) {
      @low_since is some(since) and since <= @seen[at].minute
    }
  }

pub data Sighting { minute: Size, flow: LitersPerSecond }

pub spec fn is_in_order(seen: [Sighting]) -> Bool {
  every later in 0..seen.size {
    every at in 0..later { seen[at].minute <= seen[later].minute }
  }
}

spec fn stayed_below(seen: [Sighting], from: Int, level: Int) -> Bool {
  every at in 0..seen.size {
    if at >= from { seen[at].flow < level }
  }
}

// The latest wake is `hold` minutes or more after one that saw the flow below `stop`, and every
// wake since saw it below too.
pub spec fn has_settled(seen: [Sighting], trigger: Trigger) -> Bool {
  any at in 0..seen.size {
    seen[seen.size - 1].minute - seen[at].minute >= trigger.hold
      and stayed_below(seen, at, trigger.stop)
  }
}

pub fn Watch.new(trigger: Trigger) -> Watch { Watch { trigger } }

// Call this at every wake, with the flow at that minute.
pub fn Watch.observe(edit self, minute: Size, flow: LitersPerSecond) -> Creek {
  claim @trigger == old @trigger and @seen == old @seen + [Sighting { minute, flow }]
  claim (result == :high) == (flow >= @trigger.start)
  claim if is_in_order(@seen) { (result == :settled) == has_settled(@seen, @trigger) }

  @seen = proof_only(@seen + [Sighting { minute, flow }])
  if flow >= @trigger.stop {
    @low_since = none
    return if flow >= @trigger.start { :high } else { :unsettled }
  }

  since = @low_since else minute
  @low_since = since
  if minute - since >= @trigger.hold { :settled } else { :unsettled }
}
