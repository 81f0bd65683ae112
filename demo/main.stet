// A minute of a remote hearing, over a simulated network that loses 4% of its packets, narrows for
// a while and goes down twice. In a real program, `now` is `Clock.monotonic()`, and the channels
// are a UDP socket.
import mediarepair { Content, Frame, FrameId, Options, Receiver, Sender, Stretch, Track }
import ./network { Channel, Weather }

const session: u32 = 2027
const bytes_per_second = 200_000
const length = 60s

// How long after it's captured a frame is still worth playing.
const allowed_delay = 300ms

// Less than this can't carry the pictures at their full size.
const poor_rate = 70_000

unique type Witness {
  sender: Sender,
  last_picture: FrameId? = none,
  fresh_pictures: Int = 0,
  is_warned: Bool = false,
}

// Stands in for a microphone and a camera, with their encoders.
fn Witness.capture(edit self, elapsed: Duration, now: MonotonicTime) {
  deadline = now + allowed_delay
  if elapsed % 20ms == 0s {
    content: Content = :sound(Stretch { start: elapsed, end: elapsed + 20ms })
    _ = @sender.send(Frame { content, bytes: List.filled(80, u8(0)), deadline })
  }

  if elapsed % 40ms != 0s { return }
  var needs = List<FrameId>()
  if @last_picture is some(last) and not @sender.wants_fresh(:picture) { needs.push(last) }
  (least_size, full_size) = if needs.is_empty() { (1000, 20_000) } else { (300, 3000) }
  size = min(@sender.picture_allowance(now, deadline), full_size)
  if size < least_size { return }

  if needs.is_empty() { @fresh_pictures += 1 }
  @last_picture =
    @sender.send(Frame { content: :picture, bytes: List.filled(size, u8(0)), deadline, needs })
}

fn Witness.check_connection(edit self, elapsed: Duration) {
  rate = @sender.estimated_rate()
  is_poor = rate < poor_rate
  if is_poor == @is_warned { return }
  @is_warned = is_poor
  verdict = if is_poor { "poor" } else { "good" }
  Console.print("{elapsed}: the connection is {verdict}, at {rate.with_commas()} bytes a second")
}

fn main() {
  weather = Weather { jitter: 8ms, loss_percent: 4, outages: [(12s, 12.1s), (41s, 42.5s)] }
  widths: List<(Duration, Int)> = [(0s, 500_000), (20s, 60_000), (30s, 500_000)]
  var to_court = Channel.new(Weather { ..weather, widths }, 1), to_witness = Channel.new(weather, 2)
  start = Clock.monotonic()
  options = Options { fitting: true }
  var witness = Witness { sender: Sender.new(session, bytes_per_second, start, options) }
  var court = Receiver.new(session, start)
  var played = Map<Track, Int>(), elapsed = 0s

  // This polls every millisecond. To sleep instead, wait for a packet or for `wake_at`.
  while not witness.sender.is_finished() and elapsed < length + 5s {
    now = start + elapsed
    if elapsed < length { witness.capture(elapsed, now) } else { witness.sender.close() }
    if elapsed % 1s == 0s { witness.check_connection(elapsed) }

    // Anyone can send to a socket, so a bad packet mustn't end the hearing.
    while to_witness.arrived(elapsed) is some(packet) {
      witness.sender.receive(packet, now) catch e { Log.line("ignored a packet: {e}") }
    }

    while witness.sender.next_packet(now) is some(packet) { to_court.put(packet, elapsed) }

    while to_court.arrived(elapsed) is some(packet) {
      deliveries = court.receive(packet, now) catch e {
        Log.line("ignored a packet: {e}")
        continue
      }

      // A real player decodes every delivery, and plays only these.
      for delivery in deliveries {
        if delivery is :play(id, _) { played.increment(id.track) }
      }
    }

    if court.next_packet(now) is some(packet) { to_witness.put(packet, elapsed) }
    elapsed += 1ms
  }

  for track, count in played {
    counts = witness.sender.counts(track)
    Console.print(
      "{track}: played {count} frames, and resent {counts.resent_packets} of {counts.packets} packets"
    )
  }

  Console.print("fresh pictures: {witness.fresh_pictures}")
  print_for_clerk(court.close())
}

fn print_for_clerk(missing: mediarepair.MissingSound) {
  match missing {
    :complete(stretches) | :cut_off(stretches, _) => {
      for stretch in stretches { Console.print("not heard: {stretch}") }
    }
  }

  if missing is :cut_off(_, time) { Console.print("cut off: nothing after {time} was heard") }
}
