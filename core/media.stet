// The words that the sender, the receiver and their callers share.

pub type Track = sound | picture

// Part of the hearing, in time since it began. It includes its start and not its end.
pub data Stretch { start: Duration, end: Duration } where 0s <= start and start < end

Stretch is Shown {
  fn text(self) -> Text { "{@start} to {@end}" }
}

pub type Content = sound(Stretch) | picture

pub fn Content.track(self) -> Track {
  match self {
    :sound(_) => :sound
    :picture => :picture
  }
}

// Numbers a track's frames, or a sender's packets. At a million a second, they last for 8 years.
pub type Serial = Int where 0 <= it <= 1 << 48

// The packet format's limit on a frame, and so on a track's store.
pub type ByteCount = Int where 0 <= it <= 1 << 30
