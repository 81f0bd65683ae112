// Stands in for a witness's encoders. It gives a rig each word as it begins, and pictures at a
// steady pace.
import mediarepair { Content, Frame, FrameId, Stretch, Track }
import ./frames { sender_clock }
import ./rig { Rig }

// A chained frame needs the one before it, unless the sender wants a fresh one. A keyed frame needs
// only the latest fresh one, for as long as that can be built on.
pub type Coding = off | separate | chained | keyed

// A picture may ignore the allowance, be cut down to it, or be skipped unless it all fits.
pub type Sizing = full | cut | all_or_nothing

pub data Witness {
  sound: Coding = :chained,
  pictures: Coding = :off,
  word_size: Size = 80,
  word_length: Duration = 20ms,
  picture_interval: Duration = 40ms,
  // While it's muted, it gives empty frames of these lengths in turn.
  pause: List<Duration> = [],
  // How long after a frame is given its deadline comes.
  budget: Duration = 300ms,
  sizing: Sizing = :full,
  // A fresh picture's full size, and the least that it can be cut down to.
  fresh_size: Size = 20_000,
  least_fresh_size: Size = 1000,
  next_word_at: Duration = 0s,
  next_picture_at: Duration = 0s,
  given_at: Map<FrameId, Duration> = Map(),
  // When `wants_fresh` was true, just before a frame.
  asked_at: List<Duration> = [],
  references: Map<Track, FrameId> = Map(),
}

// Its pictures are encoded as in README.md's example.
pub fn with_camera() -> Witness {
  Witness { sound: :separate, pictures: :chained, sizing: :cut }
}

pub fn Witness.next_frame_at(self) -> Duration { min(@next_word_at, @next_picture_at) }

// Gives the frames that are due at `next_frame_at`.
pub fn Witness.give_next_frames(edit self, edit rig: Rig) {
  start = @next_frame_at()
  if start == @next_word_at {
    @next_word_at += @pause.first() else @word_length
    @give(edit rig, @sound, :sound(Stretch { start, end: @next_word_at }))
    if not @pause.is_empty() { @pause = @pause[1..] + @pause[..1] }
  }

  if start == @next_picture_at {
    @next_picture_at += @picture_interval
    @give(edit rig, @pictures, :picture)
  }
}

fn Witness.give(edit self, edit rig: Rig, coding: Coding, content: Content) {
  track = content.track()
  is_fresh = match coding {
    :off => return
    :separate => true
    :chained => rig.sender.wants_fresh(track)
    :keyed => @references.get(track) is not some(key) or not rig.sender.can_build_on(key)
  }

  if rig.sender.wants_fresh(track) { @asked_at.push(rig.now) }
  word_size = if @pause.is_empty() { @word_size } else { 0 }
  size = if track is :sound { word_size } else { @picture_size(rig, is_fresh) else return }
  needs: List<FrameId> = if is_fresh { [] } else { [@references[track]] }
  deadline = sender_clock(rig.now + @budget)

  // Each frame's bytes differ from its neighbors', so that the rig would notice a mix-up.
  bytes = List.filled(size, u8.wrap(@given_at.size))
  id = rig.send(Frame { content, bytes, deadline, needs })
  @given_at[id] = rig.now
  if is_fresh or coding is :chained { @references[track] = id }
}

pub fn Witness.full_size(self, is_fresh: Bool) -> Size {
  if is_fresh { @fresh_size } else { 3000 }
}

// This is none if the picture is to be skipped.
fn Witness.picture_size(self, rig: Rig, is_fresh: Bool) -> Size? {
  least = match @sizing {
    :full => return @full_size(is_fresh)
    :cut => if is_fresh { @least_fresh_size } else { 300 }
    :all_or_nothing => @full_size(is_fresh)
  }

  allowed = rig.sender.picture_allowance(sender_clock(rig.now), sender_clock(rig.now + @budget))
  if allowed < least { none } else { min(allowed, @full_size(is_fresh)) }
}
