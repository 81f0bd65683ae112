// How much of the link the sound needs, going by the frames that were given lately.
import ./link { Rate }
import ./media { ByteCount, PacketSize, Stretch }
import ./wire

// These are a little more than is usual. A header's limit is so much more that, for short words, it
// would count half as much again as they take.
const header_size = 40
const status_bytes_per_second = 300

// The average is over about this much sound.
const memory = 500ms

pub type Speech {
  pub readonly bytes_per_second: Size = 0,
  averaged_over: Duration = 0s,
  // The latest frame, with its headers.
  pub readonly frame_size: Size = 0,
}

pub fn Speech.new() -> Speech { Speech {} }

pub fn Speech.note(edit self, stretch: Stretch, size: ByteCount, max_packet_size: PacketSize) {
  length = stretch.end - stretch.start
  packets = max(size.ceil_div(max_packet_size - wire.max_overhead(0)), 1)
  frame_size = size + packets * header_size
  rate = frame_size * 1_000_000 / length.micros()

  // The witness may speak again at any moment.
  if size == 0 and rate < @bytes_per_second { return }
  weight = min(length, memory)
  @averaged_over = min(@averaged_over + weight, memory)
  @bytes_per_second += (rate - @bytes_per_second).mul_div(
    weight.micros(),
    @averaged_over.micros(),
    :floor,
  ) else panic("the weight is a fraction")
  @frame_size = frame_size
}

// What the sound takes if none is resent, along with the statuses.
pub fn Speech.need(self) -> Rate { @bytes_per_second + status_bytes_per_second }
