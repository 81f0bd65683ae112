// Hearings in which each packet of sound is sent twice.
import mediarepair { FrameId, Stretch }
import ../demo/network { Weather }
import ./backlog { PieceId }
import ./frames { length_of, picture, sender_clock, word }
import ./hearing { Hearing }
import ./rig { Rig }
import ./witness { Witness }

fn rig_at(distance: Duration = 120ms, copy_delay: Duration? = 40ms) -> Rig {
  weather = Weather { delay: distance }
  Rig.new(weather, weather, 250_000, sound_copy_delay: copy_delay)
}

fn word_id(number: Int) -> FrameId { FrameId { track: :sound, number } }

fn word_piece(number: Int) -> PieceId { (word_id(number), 0) }

// Gives the rest of 30 s of frames, closes the sender just after the last, and lets it finish.
fn Hearing.conclude(edit self) {
  @run_until(29.98s + 1us)
  @rig.sender.close()
  @rig.run_until(32s)
}

fn say(edit rig: Rig, size: Size, length: Duration, budget: Duration = 300ms) -> FrameId {
  rig.send(word(rig.now, length, size, rig.now + budget))
}

test "each word goes exactly twice, and its copy leaves on time" {
  delay = each(40ms, 0s, 33ms)
  var hearing = Hearing.new(rig_at(copy_delay: delay), Witness { sound: :separate })
  hearing.conclude()
  for number in 0..1500 {
    expect hearing.rig.sendings[word_piece(number)] is [first, second]
      and delay <= second - first <= delay + 2ms
  }

  counts = hearing.rig.sender.counts(:sound)
  expect counts.packets == 3000 and counts.resent_packets == 1500
  expect hearing.finish().is_empty()
}

test "with copies off, or reports that come before the copy is due, each word goes once" {
  rig = if each(false, true) { rig_at(copy_delay: none) } else { rig_at(5ms) }
  var hearing = Hearing.new(rig, Witness { sound: :separate })
  hearing.conclude()
  expect hearing.rig.sendings.size == 1500
    and hearing.rig.sendings.all((_, times) => times.size == 1)
  expect hearing.rig.sender.counts(:sound).resent_packets == 0
  expect hearing.finish().is_empty()
}

test "a word that's too far away to repair is heard from its copy" {
  copy_delay: Duration? = each(40ms, none)
  var hearing = Hearing.new(rig_at(copy_delay: copy_delay), Witness { sound: :separate })
  hearing.rig.doomed[word_piece(500)] = 1
  hearing.run_until(10.165s)
  expect hearing.rig.played.has(word_id(500)) == (copy_delay is not none)
  hearing.conclude()
  expect hearing.finish()
    == if copy_delay is none { [Stretch { start: 10s, end: 10.02s }] } else { [] }
}

test "a pause's empty frame gets a copy, and so does each packet of a long word" {
  var hearing = Hearing.new(rig_at(), Witness { sound: :separate })
  (pause, long_word) = (word_id(500), word_id(751))
  hearing.rig.doomed[(pause, 0)] = 1
  hearing.rig.doomed[(long_word, 1)] = 1
  hearing.run_until(10s)
  hearing.witness.pause = [10s]
  hearing.run_until(20s)
  hearing.witness.pause = []
  for (size, until) in [(80, 25s), (3000, 25.02s), (80, 30s)] {
    hearing.witness.word_size = size
    hearing.run_until(until)
  }

  expect [pause, long_word].map(id => hearing.rig.sent[id].bytes.size) == [0, 3000]
  expect hearing.finish().is_empty()
}

test "a word that's already been repaired gets no copy" {
  var hearing = Hearing.new(rig_at(30ms, 100ms), Witness { sound: :separate })
  hearing.rig.doomed[word_piece(500)] = 1
  hearing.conclude()
  expect hearing.rig.sendings[word_piece(500)] is [_, repair] and repair < 10.1s
  expect hearing.rig.sender.counts(:sound).resent_packets == 1
  expect hearing.finish().is_empty()
}

// The copy would take 120 ms, and is allowed 672 us to leave.
test "a copy that would be too late doesn't go, and its word isn't given up" {
  (budget, sendings) = each((160_671us, 1), (160_672us, 2))
  var rig = rig_at()
  rig.run_until(1.05s)
  id = say(edit rig, 80, 20ms, budget)
  rig.run_until(2s)
  expect rig.sendings[(id, 0)].size == sendings and rig.played.has(id)
  expect rig.sender.can_build_on(id) and rig.sender.counts(:sound).resent_packets == sendings - 1
}

test "a copy that's too late for its own word still goes for one that needs it" {
  var hearing = Hearing.new(rig_at(), Witness { budget: 150ms })
  hearing.run_until(1s)
  hearing.rig.doomed[word_piece(50)] = 1
  hearing.run_until(1.04s)
  expect hearing.rig.sendings[word_piece(50)].size == 1
  hearing.run_until(1.2s)
  expect hearing.rig.delivered.has(word_id(50)) and not hearing.rig.played.has(word_id(50))
  expect hearing.rig.played.has(word_id(51))
}

test "a word is repaired if both it and its copy are lost, and only then" {
  (lost, sendings) = each((1, 2), (2, 3), (3, 4))
  var hearing = Hearing.new(rig_at(30ms), Witness { sound: :separate })
  hearing.rig.doomed[word_piece(500)] = lost
  hearing.conclude()
  expect hearing.rig.sendings[word_piece(500)].size == sendings
  expect hearing.rig.sender.counts(:sound).resent_packets == 1498 + sendings
  expect hearing.finish().is_empty()
}

test "a chain of words isn't broken by losses that their copies make up for" {
  var hearing = Hearing.new(rig_at(), Witness { sound: :chained })
  for number in each(0, 9)..1500 by 10 { hearing.rig.doomed[word_piece(number)] = 1 }
  hearing.conclude()
  expect hearing.rig.sendings.all((_, times) => times.size == 2)
    and hearing.witness.asked_at == [0s]
  expect hearing.finish().is_empty()
}

// No other packet is sent in time to bring a report before the first sending runs out of time.
test "a lone word's loss doesn't call for a fresh one, while its copy is on the way" {
  var rig = rig_at(20ms)
  rig.run_until(5.046s)
  id = say(edit rig, 80, 1s)
  rig.doomed[(id, 0)] = 1
  while rig.now < 6s {
    rig.run_until(rig.now + 1ms)
    expect not rig.sender.wants_fresh(:sound)
  }

  expect rig.sendings[(id, 0)].size == 2 and rig.played.has(id)
}

test "3% loss costs a distant witness next to no speech" {
  weather = Weather { delay: 120ms, loss_percent: 3 }
  rig = Rig.new(
    weather,
    weather,
    250_000,
    each(1, 3, 5),
    fitting: each(false, true),
    sound_copy_delay: 40ms,
  )
  var hearing =
    Hearing.new(rig, Witness { sound: :separate, pictures: :separate, fresh_size: 3000 })
  hearing.conclude()
  expect length_of(hearing.finish()) <= 200ms
}

test "pictures that are cut to the allowance fill a thin link, and leave room for the copies" {
  weather = Weather { delay: 60ms }
  rig = Rig.new(weather, weather, 70_000, sound_copy_delay: 40ms)
  var hearing = Hearing.new(rig, Witness {
    sound: :separate,
    pictures: :separate,
    sizing: :cut,
    fresh_size: 3000,
    least_fresh_size: 300,
  })

  hearing.conclude()
  for (id, _), times in hearing.rig.sendings {
    expect times.size == if id.track is :sound { 2 } else { 1 }
  }

  expect hearing.shown().count >= 710 and hearing.shown().bytes >= 30 * 45_000
  expect hearing.finish().is_empty()
}

// Gives a picture of its whole allowance, and returns its id.
fn show_largest(edit rig: Rig, budget: Duration) -> FrameId {
  deadline = rig.now + budget
  size = rig.sender.picture_allowance(sender_clock(rig.now), sender_clock(deadline), max_needs: 0)
  expect size > 5000
  rig.send(picture(size, deadline))
}

test "the allowance leaves room for the copies of sound that keeps coming" {
  weather = Weather { delay: 120ms }
  rig = Rig.new(weather, weather, 15_000, sound_copy_delay: 40ms)
  var hearing = Hearing.new(rig, Witness { sound: :separate })
  hearing.run_until(1s)
  id = show_largest(edit hearing.rig, 5s)
  hearing.run_until(7s)
  expect hearing.rig.played.has(id)
}

// There's no time for a repair, so the allowance has no other room to spare. The last word is
// short, so that no long one is expected.
test "the allowance leaves room for a long word's copies, before and after its first sending" {
  weather = Weather { delay: 120ms }
  var rig = Rig.new(weather, weather, 500_000, sound_copy_delay: 100ms)
  rig.run_until(5s)
  _ = rig.send(word(0s, 60s, size: 30_000, deadline: 6s))
  _ = rig.send(word(60s, 60s, deadline: 6s))
  rig.run_until(5s + each(0s, 30ms, 80ms))
  id = show_largest(edit rig, 420ms)
  rig.run_until(6s)
  expect rig.played.has(id) and rig.sender.counts(:sound).resent_packets == 28
}
