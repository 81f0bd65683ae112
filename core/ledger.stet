// The clerk's list of missing sound.
//
// The ledger is told what was heard, in the hearing's order, and lists the rest. So it needs to
// know nothing about a lost frame, not even that there was one.
import ./history
import ./media { Stretch }

must not panic

pub type Ledger {
  pub readonly missing: List<Stretch> = [],
  // The list is final up to here, and says nothing of what comes after.
  pub readonly settled_until: Duration = 0s,
}
  claim @settled_until >= 0s
  claim every gap in @missing { gap.end <= @settled_until }
  // The gaps are in order, and two that touch are listed as one.
  claim every i in 1..@missing.size { @missing[i - 1].end < @missing[i].start }

pub fn Ledger.new() -> Ledger {
  claim result.missing.is_empty() and result.settled_until == 0s

  Ledger {}
}

// Records that nothing more was heard before `end`.
pub fn Ledger.miss_until(edit self, end: Duration) {
  claim @settled_until == max(old @settled_until, end)
  claim every time: Duration {
    @lists(time) == ((old self).lists(time) or old @settled_until <= time < end)
  }

  if end <= @settled_until { return }
  if edit @missing.last() is some(gap) and gap.end == @settled_until {
    gap.end = end
  } else {
    @missing.push(Stretch { start: @settled_until, end })
  }

  @settled_until = end
}

// Records that a stretch was heard, and that nothing more was heard before it.
pub fn Ledger.hear(edit self, heard: Stretch) {
  claim @settled_until == max(old @settled_until, heard.end)
  claim every time: Duration {
    @lists(time) == ((old self).lists(time) or old @settled_until <= time < heard.start)
  }

  // Speech that was heard is never reported as lost.
  claim if old @settled_until <= heard.start {
    every gap in @missing { gap.end <= heard.start }
  }

  @miss_until(heard.start)
  @settled_until = max(@settled_until, heard.end)
}

pub spec fn Ledger.lists(self, time: Duration) -> Bool { history.lists(@missing, time) }
