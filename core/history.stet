// The terms in which claims describe all that a receiver has handed out. None of this is built.
import ./media { Delivery, Frame, FrameId }

pub spec fn id_of(delivery: Delivery) -> FrameId {
  match delivery {
    :play(id, _) | :decode_only(id, _) => id
  }
}

pub spec fn frame_of(delivery: Delivery) -> Frame {
  match delivery {
    :play(_, frame) | :decode_only(_, frame) => frame
  }
}

pub spec fn has_no_repeats(deliveries: [Delivery]) -> Bool {
  every later in 0..deliveries.size {
    every earlier in 0..later { id_of(deliveries[earlier]) != id_of(deliveries[later]) }
  }
}

pub spec fn has_needs_first(deliveries: [Delivery]) -> Bool {
  every later, delivery in deliveries {
    every need in frame_of(delivery).needs {
      any earlier in 0..later { id_of(deliveries[earlier]) == need }
    }
  }
}
