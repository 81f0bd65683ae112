// How large the next picture may be.
import ./link { Link }
import ./outbox { Outbox }
import ./speech { Speech }

pub fn picture_allowance(
  sound: Outbox,
  pictures: Outbox,
  speech: Speech,
  link: Link,
  now: Duration,
  deadline: Duration,
  max_needs: u16,
) -> Size {
  waiting = sound.waiting_bytes() + pictures.waiting_bytes()
  time = link.time_left(deadline, now)

  // These two are promised, so they allow for as many needs as the picture could have.
  storable = pictures.largest_storable(max_needs)
  timely = pictures.largest_within(bytes_in(time, link.rate) - waiting, max_needs)

  left_by_sound = bytes_in(first_sending_time(time, link), link.rate - speech.need())
  prudent = pictures.largest_within(left_by_sound - speech.frame_size - waiting, 1)
  min(min(storable, timely), prudent)
}

// How much of the time that's left may go on sending a picture once. There's time for a repair if
// the quickest would leave it a quarter. Any less would keep pictures tiny on some routes.
fn first_sending_time(time: Duration, link: Link) -> Duration {
  patience = link.patience()
  has_time_for_repair = time - patience.overtaken >= time / 4
  max(time / 4, time - if has_time_for_repair { link.repair_time() } else { link.jitter * 2 })
}

// The result stops far beyond the largest store.
fn bytes_in(time: Duration, rate: Int) -> Size {
  if time <= 0s or rate <= 0 { return 0 }
  Int(min(i128(time.micros()) * i128(rate) / 1_000_000, 1 << 40))
}
