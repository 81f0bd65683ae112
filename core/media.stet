// The words that the sender, the receiver and their callers share.

pub type Track = sound | picture

// Part of the hearing, in time since it began. It includes its start and not its end.
pub data Stretch { start: Duration, end: Duration } where 0s <= start and start < end

Stretch is Shown {
  fn text(self) -> Text { "{@start} to {@end}" }
}

pub type Content = sound(Stretch) | picture

pub fn Content.track(self) -> Track {
  match self {
    :sound(_) => :sound
    :picture => :picture
  }
}

// Numbers a track's frames, or a sender's packets. At a million a second, they last for 8 years.
pub type Serial = Int where 0 <= it <= 1 << 48

// The packet format's limit on a frame, and so on a track's store.
pub type ByteCount = Int where 0 <= it <= 1 << 30

// Each track's frames are numbered from 0, in the order that they were sent.
pub data FrameId { track: Track, number: Serial }

pub data Frame {
  content: Content,
  bytes: List<u8>,
  // The last moment at which it's worth playing, on the clock of whichever end holds it.
  deadline: MonotonicTime,
  // Earlier frames of the same track. A frame that needs none is self-contained.
  needs: List<FrameId> = [],
}

// A late frame is no use to the listener, but the decoder may need it for the frames that follow.
pub type Delivery = play(FrameId, Frame) | decode_only(FrameId, Frame)

// The largest is UDP's limit, and the smallest leaves room for a header and some data.
pub type PacketSize = Int where 256 <= it <= 65_507
pub type FrameCount = Int where 1 <= it <= 1 << 20

// Give both ends the same limits. Each track has its own store, so pictures can't crowd out sound.
pub data Limits {
  max_packet_size: PacketSize = 1200,
  // How many frames a track stores, and how far back a frame's needs may reach.
  max_frames: FrameCount = 1024,
  max_sound_bytes: ByteCount = 1 << 20,
  max_picture_bytes: ByteCount = 8 << 20,
}

pub fn Limits.max_bytes(self, track: Track) -> ByteCount {
  match track {
    :sound => @max_sound_bytes
    :picture => @max_picture_bytes
  }
}
