// The terms in which claims describe all that a receiver has handed out. None of this is built.
import ./media { Delivery, Frame, FrameId, Stretch }

pub spec fn id_of(delivery: Delivery) -> FrameId {
  match delivery {
    :play(id, _) | :decode_only(id, _) => id
  }
}

pub spec fn frame_of(delivery: Delivery) -> Frame {
  match delivery {
    :play(_, frame) | :decode_only(_, frame) => frame
  }
}

// Whether a frame that's handed out now is played just if it meets its deadline.
pub spec fn is_judged_at(delivery: Delivery, now: MonotonicTime) -> Bool {
  (delivery is :play(_, _)) == (now <= frame_of(delivery).deadline)
}

pub spec fn has_no_repeats(deliveries: [Delivery]) -> Bool {
  every later in 0..deliveries.size {
    every earlier in 0..later { id_of(deliveries[earlier]) != id_of(deliveries[later]) }
  }
}

pub spec fn has_needs_first(deliveries: [Delivery]) -> Bool {
  every later, delivery in deliveries {
    every need in frame_of(delivery).needs {
      any earlier in 0..later { id_of(deliveries[earlier]) == need }
    }
  }
}

// Whether this time in the hearing was in a frame of sound that was handed out to be played.
pub spec fn plays(deliveries: [Delivery], time: Duration) -> Bool {
  any delivery in deliveries {
    delivery is :play(_, frame)
      and frame.content is :sound(stretch)
      and stretch.start <= time < stretch.end
  }
}

pub spec fn lists(missing: [Stretch], time: Duration) -> Bool {
  any gap in missing { gap.start <= time < gap.end }
}

// Whether all the time before `until` was either played or listed.
pub spec fn hides_nothing(missing: [Stretch], until: Duration, deliveries: [Delivery]) -> Bool {
  every time: Duration {
    if 0s <= time < until { plays(deliveries, time) or lists(missing, time) }
  }
}

pub spec fn lists_nothing_played(missing: [Stretch], deliveries: [Delivery]) -> Bool {
  every time: Duration { not (plays(deliveries, time) and lists(missing, time)) }
}

// Whether the list has exactly the time before `until` that wasn't played.
pub spec fn is_exact(missing: [Stretch], until: Duration, deliveries: [Delivery]) -> Bool {
  every time: Duration {
    lists(missing, time) == (0s <= time < until and not plays(deliveries, time))
  }
}
