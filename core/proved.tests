// The claims would hold if nothing were ever delivered, and say nothing of a call that panics.
import ./media { Content, FrameId, Limits, Stretch }

const start = MonotonicTime.distant_past()

fn small_setup(rate: Rate = 1 << 40, sound_copy_delay: Duration? = none) -> Setup {
  options = Options { limits: Limits { max_packet_size: 256, max_frames: 4 }, sound_copy_delay }
  Setup { session: 1, rate, options, sender_start: start, receiver_start: start }
}

fn ms(from: Int, end: Int) -> Stretch { Stretch { start: from * 1ms, end: end * 1ms } }

fn word(number: Int, take needs: List<FrameId> = []) -> Frame {
  content: Content = :sound(ms(20 * number, 20 * number + 20))
  Frame { content, bytes: [u8(number)], deadline: start + 1s, needs }
}

test "of words that are reordered, repeated and lost, those that can be are played once" {
  first = FrameId { track: :sound, number: 0 }
  lost = FrameId { track: :sound, number: 2 }
  var sending = List<SenderCall>()
  for frame in [word(0), word(1, [first]), word(2), word(3, [lost])] { sending.push(:send(frame)) }
  for tick in 0..5 { sending.push(:next_packet(start + tick * 1ms)) }

  // The first packet is a status.
  receiving = [2, 4, 1, 2, 1].map(place => ReceiverCall.receive(place, start + 9ms))
  hearing = hold_hearing(small_setup(), sending, receiving)
  expect hearing.delivered is [:play(_, a), :play(_, b)] and a.bytes == [0] and b.bytes == [1]
  expect hearing.missing == :cut_off([ms(40, 80)], 80ms)
}

type Place = Int where 0 <= it <= 7

test "no calls make either end panic, at any times" (
  rate: Rate,
  sending: List<SenderCall>,
  arrivals: List<(Place, MonotonicTime)>,
) {
  var receiving = List<ReceiverCall>()
  for (place, now) in arrivals { receiving += [:receive(place, now), :next_packet(now + 5ms)] }
  hearing = hold_hearing(small_setup(rate, each(none, 0s, 40ms)), sending, receiving)
  expect hearing.delivered.size <= hearing.sent.sound.size + hearing.sent.pictures.size
}
