// What exists only for the sender's proofs. No program calls any of it.
part of sender

// What `send` has been given.
internal spec fn Sender.script(self) -> Script {
  Script {
    sound: @stores.sound.given,
    pictures: @stores.pictures.given,
    spoken_until: @spoken_until,
    is_closed: @phase is not :open,
  }
}

internal spec fn Sender.elapsed(self, time: MonotonicTime) -> Duration { time - @origin }

internal spec fn Sender.pacing(self) -> Pacer { @schedule.pacer }

// The link as the track's next packet finds it.
spec fn Sender.link_of(self, track: Track) -> Link {
  if track is :sound { @sound_link() } else { @fitted_link() }
}

// Whether the packet that was just written is a first sending, or is predicted to serve a deadline.
// Either way, its piece can't have another first sending.
spec fn Sender.is_packet_timely(self, before: Sender, now: Duration) -> Bool {
  if wire.decode(@packet, @session) returns :piece(header, label, _) {
    track = label.content.track()
    is_first = before.stores.of(track).is_unsent(label.number, header.index)
    not @stores.of(track).is_unsent(label.number, header.index)
      and (is_first
        or could_serve(@stores.of(track), label.number, @packet.size, before.link_of(track), now))
  }
}

// Whether the packet that was just written is a first sending, a repair or a copy that may go.
spec fn Sender.is_packet_in_turn(self, before: Sender, now: Duration) -> Bool {
  if wire.decode(@packet, @session) returns :piece(header, label, _) {
    track = label.content.track()
    before.stores.of(track).is_unsent(label.number, header.index)
      or before.stores.of(track).is_lost(label.number, header.index)
      or (track is :sound and @is_copy_in_turn(before, label.number, now))
  }
}

spec fn Sender.is_copy_in_turn(self, before: Sender, number: Int, now: Duration) -> Bool {
  fitted = before.fitted_link()
  before.copy_delay is not none
    and @stores.sound.has_sent_all_before(@stores.sound.given.size)
    and now >= fitted.free_at
    and could_serve(@stores.sound, number, @packet.size, fitted, now)
}

// Whether nothing has changed but what a search for a copy may change.
spec fn Sender.has_only_sought_copies(self, before: Sender) -> Bool {
  identical(self, Sender { ..before, stores: @stores, flights: @flights, planner: @planner })
    and identical(@stores.pictures, before.stores.pictures)
}

// Makes the two calls that an encoder does, so that there can be claims about both.
internal fn send_if_allowed(
  edit sender: Sender,
  picture: Frame,
  now: MonotonicTime,
  max_needs: u16,
) -> Bool fails Refused {
  require picture.content is :picture and picture.needs.size <= max_needs
  spec before = old sender.stores.pictures

  claim never fails :too_large

  // No frame is pushed out or given up.
  claim identical(sender.stores.sound, old sender.stores.sound)
    and sender.stores.pictures.keeps_all_of(before)

  // All that's then waiting, with its headers and any copies of sound that are still to come, is
  // predicted to arrive by the picture's deadline.
  claim if succeeds and result {
    copies = if sender.copy_delay is none { 0 } else { sender.stores.sound.all_copies() }
    waiting = sender.stores.sound.all_waiting() + copies + sender.stores.pictures.all_waiting()
    sender.fitted_link().meets(picture.deadline - sender.origin, waiting, now - sender.origin)
  }

  allowed = sender.picture_allowance(now, picture.deadline, max_needs)
  if allowed == 0 or picture.bytes.size > allowed { return false }
  _ = sender.send(picture)
  true
}
