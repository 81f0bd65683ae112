// What a sender has been given, and which packets tell the truth about it. The sender is proved to
// write only those, and the receiver's claims say what follows if it gets no others. None of this
// is built.
import ./media { Content, Frame, Serial, Track }
import ./wire { Label, Packet, Status }

// A frame as it was given to `send`. Its deadline counts from the sender's creation.
pub data Original { content: Content, bytes: List<u8>, deadline: Duration, needs: List<Serial> }

// This leaves out the deadline, which each end has on its own clock.
pub spec fn Original.matches(self, frame: Frame) -> Bool {
  frame.content == @content
    and frame.bytes == @bytes
    and frame.needs.size == @needs.size
    and every i, need in frame.needs { need.track == @content.track() and need.number == @needs[i] }
}

pub spec fn Original.has_label(self, label: Label) -> Bool {
  label.content == @content and label.needs == @needs and label.size == @bytes.size
}

pub spec data Script {
  // Each track's frames, by their numbers.
  sound: List<Original>,
  pictures: List<Original>,
  // The latest end of any sound, including what was refused.
  spoken_until: Duration,
  is_closed: Bool,
}

pub spec fn Script.frame(self, track: Track, number: Int) -> Original? {
  if track is :sound { @sound.get(number) } else { @pictures.get(number) }
}

pub spec fn Script.count(self, track: Track) -> Int {
  if track is :sound { @sound.size } else { @pictures.size }
}

pub spec fn Script.with_frame(self, original: Original) -> Script {
  if original.content is :picture {
    Script { ..self, pictures: @pictures + [original] }
  } else {
    Script { ..self, sound: @sound + [original] }
  }
}

// Where the first `count` frames of sound end.
pub spec fn end_of(frames: [Original], count: Int) -> Duration {
  if 0 < count <= frames.size and frames[count - 1].content is :sound(stretch) {
    stretch.end
  } else {
    0s
  }
}

// Whether these are all sound, and each starts after all those before it have ended.
pub spec fn is_sound_in_order(frames: [Original]) -> Bool {
  every number, frame in frames {
    frame.content is :sound(stretch)
      and every count in 0..=number { end_of(frames, count) <= stretch.start }
  }
}

pub spec fn Script.sound_end(self) -> Duration { end_of(@sound, @sound.size) }

pub spec fn Script.allows(self, packet: Packet) -> Bool {
  match packet {
    :piece(header, label, bytes) =>
      header.floor <= label.number and @allows_piece(label, header.index, bytes)
    :status(status) => @allows_status(status)
    :report(_) => true
  }
}

pub spec fn Script.allows_label(self, label: Label) -> Bool {
  @frame(label.content.track(), label.number) is some(original) and original.has_label(label)
}

pub spec fn Script.allows_piece(self, label: Label, index: Int, bytes: [u8]) -> Bool {
  @frame(label.content.track(), label.number) is some(original)
    and original.has_label(label)
    and every i, byte in bytes { original.bytes.get(label.start_of(index) + i) == byte }
}

pub spec fn Script.allows_status(self, status: Status) -> Bool {
  if status.has_ended {
    @is_closed
      and status.sound_floor == @sound.size
      and status.sound_settled_until == status.sound_sent_until == @spoken_until
      and @sound_end() <= @spoken_until
  } else {
    status.sound_floor <= @sound.size
      and status.sound_settled_until == end_of(@sound, status.sound_floor)
      and status.sound_sent_until <= @sound_end()
  }
}

// Whether the frame with one number is the frame numbered `root`, or needs it through any number of
// others.
pub spec fn builds_on(frames: [Original], number: Int, root: Int) -> Bool {
  decreases number

  if number < 0 or number >= frames.size { return false }
  number == root
    or any need in frames[number].needs { need < number and builds_on(frames, need, root) }
}

// A packet that has been written stays true as more frames are sent.
pub proof fn stays_allowed(script: Script, original: Original, packet: Packet) {
  require script.allows(packet) and not script.is_closed
  require is_sound_in_order(script.with_frame(original).sound)
  claim script.with_frame(original).allows(packet)
}
