// How much of the link the sound needs, going by the frames that were given lately.
import ./media { ByteCount, PacketSize, Stretch }
import ./pacer { Rate }
import ./statuses
import ./wire

// A header's limit is so much more than this that, for short words, it would count half as much
// again as they take.
const header_size = wire.generous_overhead
const status_bytes_per_second = wire.generous_status_size * 1s / statuses.interval

// The words' average is over about this much sound. It outlasts them by as long, since the witness
// may only be drawing breath.
const memory = 500ms

// Empty frames are averaged in runs of at least this long, since a short one says nothing by
// itself.
const least_run = 250ms

type Run { bytes: Size = 0, length: Duration = 0s }

pub type Speech {
  // Rates are in bytes a second, and these and the size include headers.
  word_rate: Size = 0,
  averaged_over: Duration = 0s,
  last_word_size: Size = 0,
  last_word_end: Duration = 0s,
  pause_rate: Size = 0,
  run: Run = Run {},
  end: Duration = 0s,
}

pub fn Speech.new() -> Speech { Speech {} }

pub fn Speech.note(edit self, stretch: Stretch, size: ByteCount, max_packet_size: PacketSize) {
  if size == 0 {
    @note_pause(stretch.end - @end)
  } else {
    packets = size.ceil_div(max_packet_size - wire.max_overhead(0))
    @note_word(stretch, size + packets * header_size)
  }

  @end = stretch.end
}

fn Speech.note_word(edit self, stretch: Stretch, size: Size) {
  length = stretch.end - stretch.start
  rate = size * 1_000_000 / length.micros()
  weight = min(length, memory)
  @averaged_over = min(@averaged_over + weight, memory)
  @word_rate += (rate - @word_rate).mul_div(weight.micros(), @averaged_over.micros(), :floor)
    else panic("the weight is a fraction")
  @last_word_size = size
  @last_word_end = stretch.end
  @run = Run {}
}

fn Speech.note_pause(edit self, length: Duration) {
  // What came before so long a frame is too old to count.
  if length >= memory { @run = Run {} }
  @run = Run { bytes: @run.bytes + header_size, length: @run.length + length }
  if @run.length < least_run { return }
  @pause_rate = @run.bytes * 1_000_000 / @run.length.micros()
  @run = Run {}
}

fn Speech.is_paused(self) -> Bool { @end - @last_word_end > memory }

pub fn Speech.bytes_per_second(self) -> Size {
  if @is_paused() { @pause_rate } else { @word_rate }
}

// What the next frame is likely to take, with its headers.
pub fn Speech.frame_size(self) -> Size {
  if @is_paused() { header_size } else { @last_word_size }
}

// What the sound takes if none is resent, along with the statuses.
pub fn Speech.need(self) -> Rate { @bytes_per_second() + status_bytes_per_second }
