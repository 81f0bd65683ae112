// The packets that were sent lately, and the decision that one is lost. A resent piece goes in a
// packet with a new number, so a report says which sending arrived.
import ./burst { Burst, extend }
import ./media { Serial, Track }
import ./wire { Run }

pub data Flight { track: Track, frame: Serial, index: Int, size: Size, sent_at: Duration }

// How long after it was sent a packet is lost, if a later one has arrived and if none has.
pub data Patience { overtaken: Duration, unanswered: Duration }

// The packets that one report is the first to confirm.
pub data Confirmed {
  count: Size = 0,
  burst: Burst? = none,
  largest_picture_packet: Size = 0,
  // How many more packets should have arrived by now, since they or later ones have.
  expected: Size = 0,
}

pub fn Confirmed.add(edit self, flight: Flight) {
  @count += 1
  @burst = extend(@burst, flight.size, flight.sent_at)
  if flight.track is :picture {
    @largest_picture_packet = max(@largest_picture_packet, flight.size)
  }
}

type Entry { flight: Flight, has_arrived: Bool = false, has_copy: Bool = false }

// A packet whose copy has gone is never called lost. Its copy is judged later, and stands for both.
fn Entry.is_lost_if_overdue(self) -> Bool { not @has_arrived and not @has_copy }

pub type Flights {
  pub readonly capacity: Size,
  // The log starts with the packet of this number.
  pub readonly oldest: Int = 0,
  log: Deque<Entry> = Deque(),
  // Every packet before this one has arrived or run out of time.
  judged_until: Int = 0,
  // `find_gaps` has looked at every packet before this one.
  searched_until: Int = 0,
  // No packet before this one is waiting for a copy.
  copied_until: Int = 0,
  // The first packet that was sent after the latest report came.
  first_since_report: Int = 0,
  newest_lost: Int = -1,
  newest_arrived: Int = -1,
} where capacity > 0
  claim @log.size <= @capacity

pub fn Flights.new(capacity: Size) -> Flights {
  require capacity > 0

  Flights { capacity }
}

pub fn Flights.next_number(self) -> Int { @oldest + @log.size }

// If the log is full, its oldest packet is forgotten. That's returned if it has to be called lost.
pub fn Flights.add(edit self, flight: Flight) -> Flight? {
  var lost: Flight? = none
  if @log.size >= @capacity {
    if @judged_until == @oldest {
      if @log[0].is_lost_if_overdue() {
        lost = @log[0].flight
        @newest_lost = @oldest
      }

      @judged_until += 1
    }

    @log.pop_front()
    @oldest += 1
  }

  @log.push_back(Entry { flight })
  lost
}

// Takes a report's runs, and calls `on_arrival` for each packet that wasn't yet known to have
// arrived.
pub fn Flights.read_report(edit self, runs: [Run], on_arrival: fn(Flight)) -> Confirmed {
  @note_report()
  newest_before = @newest_arrived
  var confirmed = Confirmed {}
  for run in runs {
    @confirm(run, flight => {
      confirmed.add(flight)
      on_arrival(flight)
    })
  }

  Confirmed { ..confirmed, expected: @newest_arrived - newest_before }
}

fn Flights.confirm(edit self, run: Run, on_arrival: fn(Flight)) {
  require run.last < @next_number()

  @newest_arrived = max(@newest_arrived, run.last)
  for number in max(run.first, @oldest)..run.last + 1 {
    edit entry = @log[number - @oldest]
    if not entry.has_arrived {
      entry.has_arrived = true
      on_arrival(entry.flight)
    }
  }
}

// Calls `on_loss` for each packet that has just run out of time.
pub fn Flights.judge(edit self, now: Duration, patience: Patience, on_loss: fn(Flight)) {
  for number in @judged_until..@next_number() {
    entry = @log[number - @oldest]
    if not entry.has_arrived and now < @lost_at(number, patience) { break }
    if entry.is_lost_if_overdue() {
      on_loss(entry.flight)
      @newest_lost = number
    }

    @judged_until += 1
  }

  // A lost packet is kept until a report has skipped it, and for a while in case it was only slow.
  for _ in @oldest..@judged_until {
    is_recent = now < @log[0].flight.sent_at + patience.unanswered * 2
    if not @log[0].has_arrived and (is_recent or @oldest >= @searched_until) { break }
    @log.pop_front()
    @oldest += 1
  }
}

// Calls `on_gap` once for each lost packet that a report has skipped. Until then, it may be only
// the reports that are lost.
pub fn Flights.find_gaps(edit self, on_gap: fn(Flight)) {
  end = min(@judged_until, @newest_arrived)
  for number in max(@searched_until, @oldest)..end {
    entry = @log[number - @oldest]
    if entry.is_lost_if_overdue() { on_gap(entry.flight) }
  }

  @searched_until = end
}

// The oldest packet that may be waiting for a copy.
pub fn Flights.next_to_copy(self) -> Flight? { @log.get(max(@copied_until - @oldest, 0))?.flight }

// Moves `next_to_copy` on to a packet that's waiting for one, and returns it.
pub fn Flights.seek_copy(edit self, awaits_copy: fn(Flight) -> Bool) -> Flight? {
  @copied_until = max(@copied_until, @oldest)
  for number in @copied_until..@next_number() {
    if awaits_copy(@log[number - @oldest].flight) { break }
    @copied_until += 1
  }

  @next_to_copy()
}

// Records that the packet which `seek_copy` found has been copied.
pub fn Flights.note_copy(edit self) { @log[@copied_until - @oldest].has_copy = true }

fn Flights.note_report(edit self) { @first_since_report = @next_number() }

// Whether a packet has been sent and called lost since the latest report came.
pub fn Flights.are_reports_missing(self) -> Bool { @newest_lost >= @first_since_report }

// When `judge` will next have something to do, if no report comes.
pub fn Flights.next_judgment(self, patience: Patience) -> Duration? {
  if @judged_until < @next_number() { @lost_at(@judged_until, patience) } else { none }
}

fn Flights.lost_at(self, number: Int, patience: Patience) -> Duration {
  wait = if number < @newest_arrived { patience.overtaken } else { patience.unanswered }
  @log[number - @oldest].flight.sent_at + wait
}
