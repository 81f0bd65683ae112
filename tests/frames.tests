// Builds the frames that tests give by hand. Times count from the start of the hearing.
import mediarepair { Content, Frame, FrameId, Stretch }

pub fn sender_clock(time: Duration) -> MonotonicTime { MonotonicTime.distant_past() + 1h + time }

// By default, its deadline is 300 ms after it starts.
pub fn word(
  start: Duration,
  length: Duration = 20ms,
  size: Size = 80,
  deadline: Duration? = none,
  take needs: List<FrameId> = [],
) -> Frame {
  content: Content = :sound(Stretch { start, end: start + length })
  frame(content, size, deadline else (start + 300ms), needs)
}

pub fn picture(size: Size, deadline: Duration, take needs: List<FrameId> = []) -> Frame {
  frame(:picture, size, deadline, needs)
}

fn frame(content: Content, size: Size, deadline: Duration, take needs: List<FrameId>) -> Frame {
  Frame { content, bytes: List.filled(size, u8(0)), deadline: sender_clock(deadline), needs }
}

pub fn length_of(stretches: [Stretch]) -> Duration {
  stretches.sum(stretch => (stretch.end - stretch.start).micros()) * 1us
}
