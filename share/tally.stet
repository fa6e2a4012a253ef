// An animal's featured days, beside its fair share of them.
import json { Json }
import time { Date }

// Shares are counted in millionths of a day, so that adding them up is exact.
pub const whole_day = 1_000_000

pub data Tally {
  days_available: Int = 0,
  days_featured: Int = 0,
  share: Int = 0,
  last_featured: Date? = none,
}

pub Tally is Json

// Returns how far the animal is behind its share, which is negative if it's ahead.
pub fn Tally.behind(self) -> Int {
  claim result == @share - @days_featured * 1_000_000

  @share - @days_featured * whole_day
}

// Counts a day on which the animal was available. A change of time zone can bring a list for an
// earlier date than the last one, and that doesn't move the last turn back.
pub fn Tally.after(self, day: Date, share: Int, is_featured: Bool) -> Tally {
  claim result.is_after(self, day, share, is_featured)

  Tally {
    days_available: @days_available + 1,
    days_featured: @days_featured + if is_featured { 1 } else { 0 },
    share: @share + share,
    last_featured: if is_featured { max(day, @last_featured else day) } else { @last_featured },
  }
}

pub spec fn Tally.is_after(self, was: Tally, day: Date, share: Int, is_featured: Bool) -> Bool {
  @days_available == was.days_available + 1
    and @share == was.share + share
    and if is_featured {
      @days_featured == was.days_featured + 1
        and @last_featured is some(last)
        and last >= day
        and (last == day or last == was.last_featured)
        and last >= (was.last_featured else day)
    } else {
      @days_featured == was.days_featured and @last_featured == was.last_featured
    }
}
