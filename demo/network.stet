// One direction of a simulated network, for the demo, the tests and the benchmark.
import random

// The headers of UDP and IP.
const envelope_size = 28

pub data Weather {
  delay: Duration = 30ms,
  // Each packet takes up to this much longer, so packets can overtake each other.
  jitter: Duration = 0s,
  loss_percent: Int = 0,
  repeat_percent: Int = 0,
  // Every packet at this interval takes so much longer, and every one at the next arrives twice.
  slow_every: (Int, Duration)? = none,
  repeat_every: Int? = none,
  // Everything that's sent from the first time until the second is lost.
  outages: List<(Duration, Duration)> = [],
  // From each of these times on, a router passes packets in turn at so many bytes a second.
  widths: List<(Duration, Int)> = [],
  // It drops a packet that would wait longer than this.
  queue: Duration = 200ms,
  // From the first time on, the second takes the place of `delay`.
  new_route: (Duration, Duration)? = none,
}

type Carried { arrives_at: Duration, order: Int, packet: List<u8> }

pub type Channel {
  weather: Weather,
  rng: random.Rng,
  carried: Heap<Carried> = Heap(),
  count: Int = 0,
  offered: Int = 0,
  router_free_at: Duration = 0s,
}

pub fn Channel.new(take weather: Weather, seed: Int) -> Channel {
  Channel { weather, rng: random.new(seed) }
}

pub fn Channel.put(edit self, packet: [u8], now: Duration) {
  @offered += 1
  is_out = @weather.outages.any(((from, until)) => from <= now < until)
  if is_out or @rng.below(100) < @weather.loss_percent { return }
  leaves_at = @pass_router(packet.size, now) else return
  var copies = if @rng.below(100) < @weather.repeat_percent { 2 } else { 1 }, delay = @weather.delay
  if @weather.new_route is some((from, new_delay)) and now >= from { delay = new_delay }
  if @weather.repeat_every is some(interval) and @offered % interval == 0 { copies = 2 }
  if @weather.slow_every is some((interval, extra)) and @offered % interval == 0 { delay += extra }
  for _ in 0..copies {
    arrives_at = leaves_at + delay + @rng.below(@weather.jitter.micros() + 1) * 1us
    @carried.push(Carried { arrives_at, order: @count, packet: copy packet }, is_sooner)
    @count += 1
  }
}

// Returns when the packet has left the router, or none if it's dropped.
fn Channel.pass_router(edit self, size: Size, now: Duration) -> Duration? {
  (_, width) = @weather.widths.last_where(((from, _)) => from <= now) else return now
  if @router_free_at - now > @weather.queue { return none }
  time_to_pass = ((size + envelope_size) * 1_000_000).ceil_div(width) * 1us
  @router_free_at = max(@router_free_at, now) + time_to_pass
  @router_free_at
}

pub fn Channel.next_arrival(self) -> Duration? { @carried.peek()?.arrives_at }

pub fn Channel.arrived(edit self, now: Duration) -> List<u8>? {
  if (try @next_arrival()) > now { return none }
  first = try @carried.pop(is_sooner)
  take first.packet
}

fn is_sooner(a: Carried, b: Carried) -> Bool { (a.arrives_at, a.order) < (b.arrives_at, b.order) }
