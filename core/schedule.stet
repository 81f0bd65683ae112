// When the sender's packets may go. All keep to the caller's rate, and with fitting on, some keep
// to the fitted pace as well. Times count from the sender's creation.
import ./alarm { Alarm }
import ./fit { Fit }
import ./flights { Confirmed }
import ./link { Link }
import ./pacer { ByteTotal, Pacer, Rate }
import ./route { Route }
import ./speech { Speech }
import ./statuses { Statuses }
import ./wire { Echo }

pub type Schedule {
  // This one has the caller's rate.
  pub readonly pacer: Pacer,
  pub readonly alarm: Alarm = Alarm.new(),
  pub readonly statuses: Statuses = Statuses.new(),
  fit: Fit?,
}
  claim @pacer.free_at >= 0s and @pacer.last_start >= 0s

pub fn Schedule.new(rate: Rate, is_fitting: Bool) -> Schedule {
  Schedule { pacer: Pacer.new(rate), fit: if is_fitting { Fit.new(rate) } else { none } }
}

pub fn Schedule.is_fitting(self) -> Bool { @fit is not none }

// The link at the caller's rate.
pub fn Schedule.whole_link(self, route: Route) -> Link {
  Link { rate: @pacer.rate, free_at: @pacer.free_at, transit: route.transit() }
}

// With fitting off, this is the whole link.
pub fn Schedule.fitted_link(self, route: Route, speech: Speech) -> Link {
  whole = @whole_link(route)
  if @fit is some(fit) { fit.narrow(whole, speech.need()) } else { whole }
}

pub fn Schedule.note_packet(edit self, size: ByteTotal, speech: Speech, now: Duration) {
  claim if now >= old @pacer.free_at { @has_taken(size, old self, now) }

  earliest = @alarm.earliest_start(now)
  @pacer.occupy(size, earliest)
  if edit @fit is some(fit) { fit.occupy(size, earliest, now, speech.need()) }
  @statuses.note_packet(size, @alarm, now)
}

pub fn Schedule.note_status(edit self, size: ByteTotal, speech: Speech, now: Duration) {
  // Noting the packet may restart a probe, which would change the date.
  date = @statuses.date(now)
  @note_packet(size, speech, now)
  @statuses.note_status(date, max(now, @pacer.free_at))
}

pub fn Schedule.set_rate(edit self, rate: Rate) {
  was_free_at = @pacer.free_at
  @pacer.set_rate(rate)
  if @pacer.free_at < was_free_at { @statuses.hasten(@pacer.free_at) }
}

pub fn Schedule.expect_call(edit self, time: Duration, now: Duration) {
  @alarm.expect_call(time, now)
}

pub fn Schedule.note_report(edit self, confirmed: Confirmed, echo: Echo, now: Duration) {
  if edit @fit is some(fit) {
    fit.note_report(edit @statuses, confirmed, echo, now, @pacer.rate)
  }
}

pub fn Schedule.note_missing_reports(edit self, now: Duration) {
  if edit @fit is some(fit) { fit.note_silence(now) }
}

pub fn Schedule.forget_receiver(edit self) {
  if edit @fit is some(fit) { fit.forget_receiver() }
}

// Whether a packet of this size went only once the link was free, and now holds it for as long as
// the rate calls for. It may catch up by 2 ms, or by 50 ms if the call was late. The longest
// Duration stands for forever.
pub spec fn Schedule.has_taken(self, bytes: Int, before: Schedule, now: Duration) -> Bool {
  catch_up = if before.alarm.call_due is some(time) and time < now { 50ms } else { 2ms }
  held_for = @pacer.free_at.micros() - max(before.pacer.free_at, now - catch_up).micros()
  now >= before.pacer.free_at
    and @pacer.rate == before.pacer.rate
    and (@pacer.free_at.micros() == 1 << 60 or bytes * 1_000_000 <= held_for * @pacer.rate)
}
