// A link that's too thin for what it's given should lose only the excess.
import mediarepair { FrameId }
import ../demo/network { Weather }
import ./frames { length_of, word }
import ./hearing { Hearing }
import ./rig { Rig }
import ./witness { Witness }

type Load = separate_words | chained_words | separate_pictures

// Gives a frame of this size every 20 ms.
fn Load.witness(self, size: Size, budget: Duration) -> Witness {
  match self {
    :separate_words => Witness { sound: :separate, word_size: size, budget }
    :chained_words => Witness { sound: :chained, word_size: size, budget }
    :separate_pictures => Witness {
      sound: :off,
      pictures: :separate,
      picture_interval: 20ms,
      fresh_size: size,
      budget,
    }
  }
}

// With their headers, these frames take about 5,600 bytes a second.
test "a link that's a tenth too thin loses about a tenth of the frames" {
  var hearing =
    Hearing.new(Rig.new(Weather {}, Weather {}, 5000), each(Load.all).witness(80, 300ms))
  hearing.stop_at(10s)
  expect hearing.rig.played.size >= 425
  _ = hearing.finish()
}

type Percent = Int where 30 <= it <= 110
type FrameSize = Int where 40 <= it <= 3000
type Millis = Int where 0 <= it <= 200

test "however thin the link, nearly all that it can carry is played" (
  load: Load,
  share: Percent,
  size: FrameSize,
  delay: Millis,
  spare: Millis,
) {
  // A header takes about 30 bytes, and the statuses 200 a second.
  bytes_per_second = 50 * (size + 30 * size.ceil_div(1100))
  weather = Weather { delay: delay * 1ms, jitter: 4ms }
  rig = Rig.new(weather, weather, bytes_per_second * share / 100 + 200)
  var hearing = Hearing.new(rig, load.witness(size, (delay + 200 + spare) * 1ms))
  hearing.stop_at(6s)
  carried = 300 * min(share, 100) / 100
  expect hearing.rig.played.size >= carried * 85 / 100
  _ = hearing.finish()
}

test "a rate that's a hair too low costs long chained words little more than the excess" {
  (word_size, rate, most) = each((1600, 16_700, 2s), (1600, 16_000, 8s), (3200, 32_600, 4s))
  rig = Rig.new(Weather {}, Weather {}, rate)
  var hearing = Hearing.new(rig, Witness { word_size, word_length: 100ms })
  hearing.run_until(2m)
  missing = hearing.finish()
  expect length_of(missing) <= most and missing.all(gap => gap.end - gap.start <= 1s)
}

type WordLength = Int where 10 <= it <= 250
type BytesPerMilli = Int where 2 <= it <= 192
type Thousandths = Int where 20 <= it <= 300

// The hearing is long enough for the backlog to fill the time allowed four times. A word has time
// to wait for one other, since the link would otherwise stand idle after each that's dropped.
test "chained words of any size lose little more than the excess" (
  length: WordLength,
  density: BytesPerMilli,
  excess: Thousandths,
  spare: Millis,
) {
  set_time_limit(120s)
  word_size = length * density
  taken = (word_size + 32 * word_size.ceil_div(1109)) * 1000 / length + 200
  budget = (30 + max(3 * length, 200) + spare) * 1ms
  rig = Rig.new(Weather {}, Weather {}, taken * (1000 - excess) / 1000)
  var hearing = Hearing.new(rig, Witness { word_size, word_length: length * 1ms, budget })
  end = budget * 4000 / excess
  hearing.run_until(end)
  expect length_of(hearing.finish()) <= end * excess / 1000 * 3 / 2
}

test "chained words that are given far ahead aren't taken to be late, even if one is lost" {
  var rig = Rig.new(Weather {}, Weather {}, 7000), needs = List<FrameId>()
  rig.doomed[(FrameId { track: :sound, number: 100 }, 0)] = each(0, 1)
  for tick in 0..300 {
    start = tick * 20ms
    rig.run_until(start - start % 2s)
    if rig.sender.wants_fresh(:sound) { needs = [] }
    needs = [rig.send(word(start, needs: needs))]
  }

  expect rig.finish().is_empty()
}
