// The numbers of the packets that have arrived lately, as runs.
import ./media { Serial }
import ./wire { Run }

// About as many as fit in a report. To forget a packet early only risks a needless resend.
const max_runs = 512

// The runs are in rising order, and don't touch.
pub type Arrivals { runs: Deque<Run> = Deque() }

pub fn Arrivals.new() -> Arrivals { Arrivals {} }

pub fn Arrivals.add(edit self, number: Serial) {
  // Nearly every packet is the newest, so the search starts there.
  var at = @runs.size
  while at > 0 and @runs[at - 1].first > number { at -= 1 }
  if at > 0 and number <= @runs[at - 1].last { return }

  ends_previous = at > 0 and @runs[at - 1].last + 1 == number
  starts_next = at < @runs.size and number + 1 == @runs[at].first
  if ends_previous {
    last = if starts_next { @runs.remove(at).last } else { number }
    @runs[at - 1].last = last
  } else if starts_next {
    @runs[at].first = number
  } else {
    @runs.insert(at, Run { first: number, last: number })
    if @runs.size > max_runs { @runs.pop_front() }
  }
}

pub fn Arrivals.forget_before(edit self, number: Serial) {
  while @runs.first() is some(run) and run.last < number {
    decreases @runs.size

    @runs.pop_front()
  }
}

pub fn Arrivals.newest_first(self) -> List<Run> {
  List.filled_by(@runs.size, i => @runs[@runs.size - 1 - i])
}
