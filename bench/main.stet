// Times both ends together, with a simulated network between them, and checks what they deliver.
import mediarepair { Content, Frame, FrameId, Limits, Options, Receiver, Sender, Stretch }
import ../demo/network { Channel, Weather }

const origin = MonotonicTime.distant_past()

unique type Call {
  sender: Sender,
  receiver: Receiver,
  there: Channel,
  back: Channel,
  elapsed: Duration = 0s,
  frames: Int = 0,
  played: Int = 0,
  spoken: Duration = 0s,
  heard: Duration = 0s,
}

fn Call.new(weather: Weather, rate: Int, options: Options = Options {}) -> Call {
  Call {
    sender: Sender.new(1, rate, origin, options),
    receiver: Receiver.new(1, origin, options.limits),
    there: Channel.new(weather, 1),
    back: Channel.new(weather, 2),
  }
}

fn Call.send(
  edit self,
  content: Content,
  size: Size,
  delay: Duration,
  take needs: List<FrameId>,
) -> FrameId {
  @frames += 1
  deadline = origin + @elapsed + delay
  @sender.send(Frame { content, bytes: List.filled(size, u8(1)), deadline, needs })
}

fn Call.speak(edit self, delay: Duration, take needs: List<FrameId> = []) -> FrameId {
  @spoken += 20ms
  @send(:sound(Stretch { start: @spoken - 20ms, end: @spoken }), 80, delay, needs)
}

fn Call.tick(edit self) {
  now = origin + @elapsed
  while @back.arrived(@elapsed) is some(packet) { @sender.receive(packet, now) }
  while @sender.next_packet(now) is some(packet) { @there.put(packet, @elapsed) }
  while @there.arrived(@elapsed) is some(packet) {
    for delivery in @receiver.receive(packet, now) {
      :play(_, frame) = delivery else continue
      @played += 1
      if frame.content is :sound(stretch) { @heard += stretch.end - stretch.start }
    }
  }

  if @receiver.next_packet(now) is some(packet) { @back.put(packet, @elapsed) }
  @elapsed += 2ms
}

// Ends the call, prints its figures, and returns how many frames weren't played.
fn Call.finish(take self, title: Str, began: MonotonicTime) -> Int {
  @sender.close()
  while not @sender.is_finished() { @tick() }
  took = Clock.monotonic() - began
  var missing = 0s
  for stretch in @receiver.missing_sound() { missing += stretch.end - stretch.start }
  if @heard + missing != @spoken { panic("the clerk's list doesn't add up") }

  packets = @sender.counts(:sound).packets + @sender.counts(:picture).packets
  Console.print(
    "{title}: {took.ms()} ms, {packets} packets, {took.micros() * 1000 / packets} ns each"
  )
  Console.print("  {@played} of {@frames} frames played, and {missing} of sound missing")
  @frames - @played
}

// Sound, and 25 pictures a second at 2 Mbit/s, with 3% of the packets lost each way.
pub fn hearing(minutes: Int, fitting: Bool, sound_copy_delay: Duration? = none) -> Int {
  began = Clock.monotonic()
  options = Options { fitting, sound_copy_delay }
  var call = Call.new(Weather { jitter: 5ms, loss_percent: 3 }, 500_000, options)
  var needs = List<FrameId>()
  for _ in 0..minutes * 60 * 25 {
    if call.sender.wants_fresh(:picture) { needs = [] }
    size = if needs.is_empty() { 60_000 } else { 10_000 }
    now = origin + call.elapsed
    allowed = if fitting { call.sender.picture_allowance(now, now + 300ms) } else { size }
    if allowed > 0 {
      needs = [call.send(:picture, min(size, allowed), 300ms, needs)]
    }

    for _ in 0..2 {
      _ = call.speak(300ms)
      for _ in 0..10 { call.tick() }
    }
  }

  copies = if sound_copy_delay is none { "" } else { ", with copies" }
  call.finish("a {if fitting { "fitted " } else { "" }}hearing of {minutes} minutes{copies}", began)
}

// One picture that nearly fills the store, with a fifth of the packets lost.
pub fn largest_picture(max_picture_bytes: Int) -> Int {
  began = Clock.monotonic()
  limits = Limits { max_picture_bytes }
  var call = Call.new(Weather { loss_percent: 20 }, 100_000_000, Options { limits })
  _ = call.send(:picture, max_picture_bytes - max_picture_bytes / 1000, 1h, [])
  call.finish("a picture of {max_picture_bytes >> 20} MiB", began)
}

// The most work for the ranking: a full store of sound, all of it lost. If it's tangled, each frame
// of the second half needs the one before it and one of the first half.
pub fn full_store(max_frames: Int, is_tangled: Bool, sound_copy_delay: Duration? = none) -> Int {
  began = Clock.monotonic()
  limits = Limits { max_frames, max_sound_bytes: 128 * max_frames }
  options = Options { limits, sound_copy_delay }
  var call = Call.new(Weather { outages: [(0s, 200ms)] }, 1 << 30, options), ids = List<FrameId>()
  half = max_frames / 2
  for i in 0..max_frames {
    ids.push(
      call.speak(1h, if is_tangled and i >= half { [ids[i - half], ids[i - 1]] } else { [] })
    )
  }

  copies = if sound_copy_delay is none { "" } else { ", with copies" }
  call.finish(
    "{max_frames} lost {if is_tangled { "tangled" } else { "separate" }} frames{copies}",
    began,
  )
}

fn main() {
  for fitting in [false, true] { _ = hearing(8 * 60, fitting) }
  _ = hearing(8 * 60, true, 40ms)
  for size in [8 << 20, 1 << 30] { _ = largest_picture(size) }
  for is_tangled in [false, true] { _ = full_store(1024, is_tangled) }
  _ = full_store(1024, true, 40ms)
  _ = full_store(16_384, false)
}
