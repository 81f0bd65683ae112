// Runs an hour's hearing, and the largest loads that the default limits allow.
import ../bench/main as bench

fn main() {
  // Of 270,000 frames, a few lose every copy that there's time to send.
  for fitting in [false, true] {
    if bench.hearing(60, fitting) > 30 { panic("too many of the hearing's frames weren't played") }
  }

  if bench.hearing(60, true, 40ms) > 30 { panic("too many frames weren't played, with copies") }
  if bench.largest_picture(8 << 20) > 0 { panic("the largest picture wasn't played") }
  for is_tangled in [false, true] {
    if bench.full_store(1024, is_tangled) > 0 { panic("a full store wasn't repaired") }
    if bench.full_store(1024, is_tangled, 40ms) > 0 { panic("its lost copies weren't repaired") }
  }
}
