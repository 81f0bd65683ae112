// How large the next picture may be.
import ./alarm { Alarm }
import ./link { Link }
import ./outbox { allows_needs, cost_of }
import ./route { Route }
import ./speech { Speech }
import ./stores { Stores }
import ./wire

pub fn picture_allowance(
  stores: Stores,
  speech: Speech,
  has_copies: Bool,
  link: Link,
  route: Route,
  alarm: Alarm,
  now: Duration,
  deadline: Duration,
  max_needs: u16,
) -> Size {
  claim every size: Size {
    Stores { sound, pictures } = stores
    every need_count: u16 {
      is_covered = need_count <= max_needs and allows_needs(pictures.max_packet_size, need_count)
      if result > 0 and size <= result and is_covered {
        bytes = sound.all_waiting()
          + (if has_copies { sound.all_copies() } else { 0 })
          + pictures.all_waiting()
          + cost_of(pictures.max_packet_size, size, need_count)
        pictures.has_room(size, need_count) and link.meets(deadline, bytes, now)
      }
    }
  }

  Stores { sound, pictures } = stores

  // A word and a status may be due at any moment.
  var ahead =
    sound.waiting_bytes() + pictures.waiting_bytes() + speech.frame_size() + wire.max_status_size
  var spare_rate = link.rate - speech.need()
  if has_copies {
    ahead += sound.copy_bytes() + speech.frame_size()
    spare_rate -= speech.bytes_per_second()
  }

  time = link.time_left(deadline, now)
  sendable = bytes_in(time, spare_rate)
  prove sendable == 0 or link.meets(deadline, sendable, now)

  // These two are promised, so they allow for as many needs as the picture could have.
  storable = pictures.largest_storable(max_needs)
  timely = pictures.largest_within(sendable - ahead, max_needs)

  sending_time = first_sending_time(time, route) + alarm.time_owed(link.free_at, now)
  prudent = pictures.largest_within(bytes_in(sending_time, spare_rate) - ahead, 1)
  min(min(storable, timely), prudent)
}

// How much of the time that's left may go on sending a picture once. There's time for a repair if
// the quickest would leave it a quarter. Any less would keep pictures tiny on some routes.
fn first_sending_time(time: Duration, route: Route) -> Duration {
  patience = route.patience()
  has_time_for_repair = time - patience.overtaken >= time / 4
  max(time / 4, time - if has_time_for_repair { route.repair_time() } else { route.jitter * 2 })
}

// The result stops far beyond the largest store.
fn bytes_in(time: Duration, rate: Int) -> Size {
  claim result == 0 or (time > 0s and result * 1_000_000 <= time.micros() * rate)

  if time <= 0s or rate <= 0 { return 0 }
  Int(min(i128(time.micros()) * i128(rate) / 1_000_000, 1 << 40))
}
