// Whole hearings, over links that lose, delay and repeat packets.
import mediarepair { Content, Frame, FrameId, Limits, Stretch, Track }
import random
import ../demo/network { Weather }
import ./frames { picture, sender_clock, word }
import ./hearing { Hearing }
import ./rig { Rig }
import ./witness { Witness }

// Returns a hearing of separate words and chained pictures, once its witness has stopped.
fn testimony(take rig: Rig, length: Duration, budget: Duration) -> Hearing {
  var hearing = Hearing.new(rig, Witness { sound: :separate, pictures: :chained, budget })
  hearing.stop_at(length)
  hearing
}

fn Hearing.fresh_pictures(self) -> Int {
  @rig.sent.count((id, frame) => id.track is :picture and frame.needs.is_empty())
}

test "on a clear link everything is played, and nothing is resent" {
  hearing = testimony(Rig.new(Weather {}, Weather {}, 250_000), 4s, 200ms)
  expect hearing.fresh_pictures() == 1
  for track in Track.all {
    expect hearing.rig.share_played(track) == 1.0
      and hearing.rig.sender.counts(track).resent_packets == 0
  }

  expect hearing.finish().is_empty()
}

test "a hearing with no frames ends within a second, and its list is complete and empty" {
  var rig = Rig.new(Weather {}, Weather {}, 250_000)
  rig.sender.close()
  rig.run_until(1s)
  expect rig.sender.is_finished()
  expect rig.finish().is_empty()
}

test "a frame is stored with a byte for each packet and 8 for each need, until it has arrived" {
  var rig = Rig.new(Weather {}, Weather {}, 250_000)
  first = rig.send(picture(500, 1s))
  second = rig.send(picture(0, 1s))
  _ = rig.send(picture(3000, 1s, [first, second]))
  expect rig.sender.stored_bytes(:picture) == 3521 and rig.sender.stored_bytes(:sound) == 0
  rig.run_until(1s)
  for track in Track.all { expect rig.sender.stored_bytes(track) == 0 }
  expect rig.receiver.stored_bytes() == 0
}

test "with time to repair, losing a tenth of the packets loses no word and no picture" {
  lossy = Weather { loss_percent: 10, jitter: 5ms, repeat_percent: 2 }
  hearing = testimony(Rig.new(lossy, lossy, 250_000), 6s, 600ms)
  expect hearing.fresh_pictures() == 1 and hearing.rig.share_played(:picture) == 1.0
  counts = hearing.rig.sender.counts(:picture)
  expect counts.resent_packets < counts.packets / 6
  expect hearing.finish().is_empty()
}

test "with no time to repair, no word is resent, and those that are lost are listed" {
  rig = Rig.new(Weather { delay: 80ms, loss_percent: 10 }, Weather { delay: 80ms }, 250_000)
  hearing = testimony(rig, 4s, 150ms)
  expect hearing.rig.sender.counts(:sound).resent_packets == 0
  expect hearing.finish().size > 10
}

// The word can go again at about 347 ms. It's allowed 155 ms to send, and 30 ms more to arrive.
test "on a slow link, a word is resent only if there's time to send it too" {
  for budget in 30..70 {
    var rig = Rig.new(Weather { outages: [(200ms, 201ms)] }, Weather {}, 7000)
    rig.run_until(200ms)
    _ = rig.send(word(0s, 1s, size: 1000, deadline: budget * 10ms))
    rig.run_until(1s)
    is_resent = rig.sender.counts(:sound).resent_packets > 0
    expect is_resent == (budget >= 54)
    expect rig.finish().is_empty() == is_resent
  }
}

test "after an outage the picture starts afresh, and the clerk is told what was lost" {
  outage = Weather { outages: [(1s, 3s)] }
  hearing = testimony(Rig.new(outage, outage, 250_000), 5s, 200ms)
  expect hearing.fresh_pictures() > 1
  for number in 85..125 {
    expect hearing.rig.played.has(FrameId { track: :picture, number })
  }

  expect hearing.finish() is [gap] and gap.start == 1s and 2800ms <= gap.end <= 3s
}

// Losses are noticed one at a time here, and there's room to resend each at once.
test "on a fast link, an outage doesn't have the whole chain resent over and over" {
  outage = Weather { outages: [(1s, 4s)] }
  hearing = testimony(Rig.new(outage, outage, 1 << 30), 5s, 200ms)
  expect hearing.fresh_pictures() > 1
  counts = hearing.rig.sender.counts(:picture)
  expect counts.resent_packets < counts.packets / 2
}

test "sound in which each frame needs the last is heard again soon after an outage" {
  outage = Weather { outages: [(1s, 11s)] }
  var hearing = Hearing.new(Rig.new(outage, outage, 12_000), Witness { sound: :chained })
  hearing.run_until(15s)
  missing = hearing.finish()
  expect missing[0].start == 1s and missing[missing.size - 1].end <= 11.5s
}

test "if only the reports are lost, no word is" {
  hearing = testimony(Rig.new(Weather {}, Weather { outages: [(1s, 3s)] }, 250_000), 4s, 200ms)
  expect hearing.finish().is_empty()
}

test "on a link too thin for the pictures, every word still gets through" {
  hearing = testimony(Rig.new(Weather { loss_percent: 3 }, Weather {}, 30_000), 6s, 500ms)
  expect hearing.rig.share_played(:picture) < 0.5
  expect hearing.finish().is_empty()
}

// The rig checks each packet's turn. This makes sure that the two kinds of repair really compete.
test "on a busy link, no picture is repaired while a lost word waits" {
  hearing = testimony(Rig.new(Weather { loss_percent: 25 }, Weather {}, 130_000), 6s, 2s)
  expect hearing.rig.words_put_first > 10
    and hearing.rig.sender.counts(:picture).resent_packets > 50
  expect hearing.finish().is_empty()
}

test "a link that's far slower than was assumed is learned" {
  slow = Weather { delay: 400ms }
  hearing = testimony(Rig.new(slow, slow, 250_000), 5s, 700ms)
  for number in 50..125 {
    expect hearing.rig.played.has(FrameId { track: :picture, number })
  }

  expect hearing.finish().is_empty()
}

test "a link that never comes back leaves the store bounded, and the list says it was cut off" {
  limits = Limits { max_frames: 16, max_picture_bytes: 50_000 }
  dead = Weather { outages: [(1s, 1000h)] }
  hearing = testimony(Rig.new(dead, dead, 250_000, limits: limits), 4s, 1h)
  receiver = take hearing.rig.receiver
  expect receiver.close() is :cut_off([], until) and until == 1s
}

type Percent = Int where 0 <= it <= 60
type Millis = Int where 0 <= it <= 300

data Storm { delay: Millis, jitter: Millis, loss: Percent, repeats: Percent, outage: Millis }

fn Storm.weather(self) -> Weather {
  Weather {
    delay: @delay * 1ms,
    jitter: @jitter * 500us,
    loss_percent: @loss,
    repeat_percent: @repeats,
    outages: [(400ms, 400ms + @outage * 3ms)],
  }
}

// Frames have any size, deadline and needs, and come in bursts, into stores that are often full.
fn expect_rules_to_hold(there: Storm, back: Storm, copy_delay: Millis, seed: u16) {
  var rng = random.new(seed)
  limits = Limits {
    max_packet_size: 256,
    max_frames: [1, 3, 8, 1024][rng.below(4)],
    max_sound_bytes: [1000, 100_000][rng.below(2)],
    max_picture_bytes: [1000, 5000, 100_000][rng.below(3)],
  }

  rate = [5000, 50_000, 1 << 40][rng.below(3)]
  var rig = Rig.new(
    there.weather(),
    back.weather(),
    rate,
    seed,
    limits,
    fitting: each(false, true),
    sound_copy_delay: each(none, copy_delay * 1ms),
  )
  var counts = [0, 0], spoken = 0s
  for _ in 0..80 {
    rig.run_until(rig.now + rng.below(3) * 15ms)
    track = Track.all[rng.below(2)]
    var content = Content.picture
    if track is :sound {
      end = spoken + (1 + rng.below(40)) * 1ms
      content = :sound(Stretch { start: spoken, end })
      spoken = end
    }

    var needs = List<FrameId>()
    reach = min(counts[Int(track)], min(limits.max_frames, 5))
    for _ in 0..rng.below(min(reach, 2) + 1) {
      needs.push(FrameId { track, number: counts[Int(track)] - 1 - rng.below(reach) })
    }

    bytes = rng.bytes(rng.below(4) * rng.below(300))
    deadline = sender_clock(rig.now + (rng.below(1200) - 50) * 1ms)
    _ = rig.send(Frame { content, bytes, deadline, needs })
    counts[Int(track)] += 1
  }

  _ = rig.finish()
}

test "the rules hold in any weather" (there: Storm, back: Storm, copy_delay: Millis, seed: u16) {
  expect_rules_to_hold(there, back, copy_delay, seed)
}

test "a punctual call isn't late for work that it uncovers itself" {
  there = Storm { delay: 265, jitter: 278, loss: 54, repeats: 53, outage: 87 }
  back = Storm { delay: 8, jitter: 106, loss: 0, repeats: 0, outage: 37 }
  expect_rules_to_hold(there, back, 0, 15)
}
