// A witness who testifies over a rig.
import mediarepair { FrameId, Stretch }
import ./rig { Rig }
import ./witness { Witness }

pub unique data Hearing { rig: Rig, witness: Witness }

pub fn Hearing.new(take rig: Rig, take witness: Witness = Witness {}) -> Hearing {
  Hearing { rig, witness }
}

pub fn Hearing.run_until(edit self, end: Duration) {
  while @witness.next_frame_at() < end {
    @rig.run_until(@witness.next_frame_at())
    @witness.give_next_frames(edit @rig)
  }

  @rig.run_until(end)
}

pub fn Hearing.run_for(edit self, length: Duration) { @run_until(@rig.now + length) }

// The witness stops at this time, and the last frames then get a second to arrive.
pub fn Hearing.stop_at(edit self, end: Duration) {
  @run_until(end)
  @rig.run_until(end + 1s)
}

// Closes the hearing, and returns the clerk's list.
pub fn Hearing.finish(take self) -> List<Stretch> {
  finished = take @rig
  finished.finish()
}

pub data Tally { count: Int = 0, at_full_size: Int = 0, bytes: Int = 0 }

// The pictures that were given from this time on, and have been played.
pub fn Hearing.shown(self, from: Duration = 0s) -> Tally {
  var shown = Tally {}
  for id, time in @witness.given_at {
    if id.track is :sound or time < from or not @rig.played.has(id) { continue }
    frame = @rig.sent[id]
    shown.count += 1
    shown.bytes += frame.bytes.size
    if frame.bytes.size == @witness.full_size(frame.needs.is_empty()) { shown.at_full_size += 1 }
  }

  shown
}

// The frames that were given from this time on, and haven't been played.
pub fn Hearing.unplayed(self, from: Duration = 0s) -> List<FrameId> {
  given_at = @witness.given_at
  given_at.keys().filter(id => given_at[id] >= from and not @rig.played.has(id))
}
