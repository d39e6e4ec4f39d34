// Watches the creek's flow for the signs that begin and end a storm.
import ./rig { LitersPerSecond }

pub type HoldMinutes = Int where 0 <= it <= 10_080

pub data Trigger { start: LitersPerSecond, stop: LitersPerSecond, hold: HoldMinutes }
  where stop <= start

pub type Creek =
  | high       // enough to begin a storm
  | settled    // low for long enough to end one
  | unsettled  // neither, so a storm goes on and so does a wait for one

pub type Watch {
  pub readonly trigger: Trigger,
  low_since: Size? = none,  // the first of the latest wakes that all saw the flow below `stop`
}

pub fn Watch.new(trigger: Trigger) -> Watch { Watch { trigger } }

// Call this at every wake, with the flow at that minute.
pub fn Watch.observe(edit self, minute: Size, flow: LitersPerSecond) -> Creek {
  if flow >= @trigger.stop {
    @low_since = none
    return if flow >= @trigger.start { :high } else { :unsettled }
  }

  since = @low_since else minute
  @low_since = since
  if minute - since >= @trigger.hold { :settled } else { :unsettled }
}
