// Finds the pace that the link carries, and says when the packets so far will have left at it.
import ./flights { Confirmed }
import ./gauge { Gauge, Reading }
import ./link { Link }
import ./pacer { ByteTotal, Pacer, Rate }
import ./statuses { Statuses }
import ./trials { Trials }
import ./wire { Echo }

// A queue only counts if it's longer than the jitter, which is taken to be within these limits.
const least_jitter = 30ms
const most_jitter = 100ms

// The pace is cut by enough to drain a queue in about this long, and by at least `least_cut`.
const drain_time = 600ms
const least_cut = 100ms

// Sound may run ahead of the pace. Pictures make up for no more than this.
const max_debt = 500ms

// Without reports the pace is halved. After this long the link may have narrowed by any amount, so
// the pace is little more than the sound needs.
const long_silence = 500ms

// A caller may give any Int as its rate, but `grow` multiplies the target, which would then
// overflow. So the target starts no higher than this, which no link comes near.
const unlimited = 1 << 48

pub type Fit {
  gauge: Gauge = Gauge.new(),
  trials: Trials = Trials.new(),
  reading: Reading = Reading {},
  // The pace that the readings call for.
  target: Size,
  // What the link delivered when it was last overloaded, and how many readings ago that was.
  capacity: Size = 0,
  calm_readings: Size = 1,
  last_heard_at: Duration = 0s,
  // How long it's been since then, if reports are missing.
  silence: Duration? = none,
  // Its rate is the pace when the last packet went. The pace changes all the time, so it's retimed
  // before each use.
  pacer: Pacer,
}

pub fn Fit.new(ceiling: Rate) -> Fit {
  Fit { target: min(ceiling, unlimited), pacer: Pacer.new(ceiling) }
}

fn Fit.pace(self, sound_need: Rate) -> Rate {
  var carried = min(@target, @trials.fastest else @target)
  if @silence is some(length) {
    carried = if length < long_silence {
      carried / 2
    } else {
      min(carried, sound_need + sound_need / 4)
    }
  }

  max(carried, sound_need)
}

// The link as it is for packets that keep to this pace, as well as to the caller's rate.
pub fn Fit.narrow(self, whole: Link, sound_need: Rate) -> Link {
  paced = @pacer.retimed(@pace(sound_need))
  Link { ..whole, rate: min(whole.rate, paced.rate), free_at: max(whole.free_at, paced.free_at) }
}

pub fn Fit.occupy(
  edit self,
  bytes: ByteTotal,
  earliest: Duration,
  now: Duration,
  sound_need: Rate,
) {
  @pacer = @pacer.retimed(@pace(sound_need))
  @pacer.occupy(bytes, earliest, latest: now + max_debt)
}

pub fn Fit.note_silence(edit self, now: Duration) { @silence = now - @last_heard_at }

// A new receiver has another clock, but it's most likely on the same link.
pub fn Fit.forget_receiver(edit self) { @gauge = Gauge.new() }

// A report may begin a probe, or end one.
pub fn Fit.note_report(
  edit self,
  edit statuses: Statuses,
  confirmed: Confirmed,
  echo: Echo,
  now: Duration,
  ceiling: Rate,
) {
  @last_heard_at = now
  @silence = none
  if @gauge.note_report(confirmed, echo, now) is some(reading) {
    @reading = reading
    has_queue = reading.queue > reading.jitter.clamp(least_jitter, most_jitter)
    if has_queue or reading.has_crept or reading.is_lossy {
      @back_off(reading)
    } else {
      @grow(ceiling)
      @trials.probe_if_due(edit statuses, now)
    }
  }

  probe = statuses.take_answered_probe(echo.sent_at)
  @trials.note_report(confirmed, probe, @gauge.cleared_at(echo), @reading, now)
}

fn Fit.back_off(edit self, reading: Reading) {
  // A link that keeps up with a pace that was cut hasn't become any narrower.
  is_news = @calm_readings > 0 or reading.is_overfull or reading.delivered > @capacity
  if is_news { @capacity = reading.delivered }
  if reading.is_overfull { @trials.forget_earlier() }
  @target = @draining(reading.queue)
  @calm_readings = 0
}

fn Fit.draining(self, queue: Duration) -> Size {
  @capacity * (drain_time - queue.clamp(least_cut, drain_time)).ms() / drain_time.ms()
}

// It grows by a twentieth if the trials show plenty of room. Otherwise it starts far more gently,
// so that a queue is noticed while it's still short. The extra bytes get it started from nothing.
fn Fit.grow(edit self, ceiling: Rate) {
  @calm_readings += 1
  fastest = @trials.fastest else 0
  haste = if fastest > 2 * @target { 20 } else { min(@calm_readings / 10 + 1, 20) }
  grown = @target + (@target + 1000) * haste / 400

  // The target may run ahead of the trials, so that a good one takes effect at once.
  limit = min(ceiling, 4 * fastest)
  @target = max(max(@target, @draining(0s)), min(grown, limit))
}
