// A minute of a remote hearing, over a simulated network that loses 4% of its packets and goes down
// twice. In a real program, `now` is `Clock.monotonic()`, and the channels are a UDP socket.
import mediarepair { Content, Frame, FrameId, Receiver, Sender, Stretch, Track }
import ./network { Channel, Weather }

const session: u32 = 2027
const bytes_per_second = 200_000
const length = 60s

// How long after it's captured a frame is still worth playing.
const allowed_delay = 300ms

unique type Witness { sender: Sender, last_picture: FrameId? = none, fresh_pictures: Int = 0 }

// Stands in for a microphone and a camera, with their encoders.
fn Witness.capture(edit self, elapsed: Duration, now: MonotonicTime) {
  deadline = now + allowed_delay
  if elapsed % 20ms == 0s {
    content: Content = :sound(Stretch { start: elapsed, end: elapsed + 20ms })
    _ = @sender.send(Frame { content, bytes: List.filled(80, u8(0)), deadline })
  }

  if elapsed % 40ms != 0s { return }
  picture = if @last_picture is some(last) and not @sender.wants_fresh(:picture) {
    Frame { content: :picture, bytes: List.filled(3000, u8(0)), deadline, needs: [last] }
  } else {
    @fresh_pictures += 1
    Frame { content: :picture, bytes: List.filled(20_000, u8(0)), deadline }
  }

  @last_picture = @sender.send(picture)
}

fn main() {
  weather = Weather { jitter: 8ms, loss_percent: 4, outages: [(12s, 12.1s), (41s, 42.5s)] }
  var to_court = Channel.new(weather, 1), to_witness = Channel.new(weather, 2)
  start = Clock.monotonic()
  var witness = Witness { sender: Sender.new(session, bytes_per_second, start) }
  var court = Receiver.new(session, start)
  var played = Map<Track, Int>(), elapsed = 0s

  // This polls every millisecond. To sleep instead, wait for a packet or for `wake_at`.
  while not witness.sender.is_finished() and elapsed < length + 5s {
    now = start + elapsed
    if elapsed < length { witness.capture(elapsed, now) } else { witness.sender.close() }

    // Anyone can send to a socket, so a bad packet mustn't end the hearing.
    while to_witness.arrived(elapsed) is some(packet) {
      witness.sender.receive(packet, now) catch e { Log.line("ignored a packet: {e}") }
    }

    while witness.sender.next_packet(now) is some(packet) { to_court.put(packet, elapsed) }

    while to_court.arrived(elapsed) is some(packet) {
      deliveries = court.receive(packet, now) catch e {
        Log.line("ignored a packet: {e}")
        continue
      }

      // A real player decodes every delivery, and plays only these.
      for delivery in deliveries {
        if delivery is :play(id, _) { played.increment(id.track) }
      }
    }

    if court.next_packet(now) is some(packet) { to_witness.put(packet, elapsed) }
    elapsed += 1ms
  }

  for track, count in played {
    counts = witness.sender.counts(track)
    Console.print(
      "{track}: played {count} frames, and resent {counts.resent_packets} of {counts.packets} packets"
    )
  }

  Console.print("fresh pictures: {witness.fresh_pictures}")
  print_for_clerk(court.close())
}

fn print_for_clerk(missing: mediarepair.MissingSound) {
  match missing {
    :complete(stretches) | :cut_off(stretches, _) => {
      for stretch in stretches { Console.print("not heard: {stretch}") }
    }
  }

  if missing is :cut_off(_, time) { Console.print("cut off: nothing after {time} was heard") }
}
