// Chooses the sender's next packet, and writes it.
part of sender

fn Sender.write_packet(edit self, now: Duration) -> Bool {
  claim @script() == (old self).script()
  claim if result { @script().allows(wire.decode(@packet, @session)) }

  // Every piece has to wait its turn there.
  claim never uses wire.put_piece except [Sender.write_piece_of, Sender.write_copy]

  // Nothing is resent when its predicted arrival is past every deadline that it could serve.
  claim if result { @is_packet_timely(old self, now) }

  // A copy never goes ahead of a word that's waiting for its first sending.
  claim if result { @is_packet_in_turn(old self, now) }

  // Whatever fitting does, each packet waits for the last to leave at the caller's rate.
  claim @pacer.rate == old @pacer.rate
  claim if result {
    @has_taken(@packet.size, old self, now)
  } else {
    @pacer.free_at == old @pacer.free_at
  }

  if @phase is :finished or now < @pacer.free_at { return false }
  if now < @statuses.steady_due and not @is_drained() {
    if @write_next_piece(now) { return true }
    if now < @statuses.next_at() { return false }
  }

  @write_status(now)
  true
}

fn Sender.write_status(edit self, now: Duration) {
  claim @script() == (old self).script()
  claim wire.decode(@packet, @session) is :status(status) and @script().allows_status(status)

  if @is_drained() { @phase = :ending }
  has_ended = @phase is :ending
  sent_at = @statuses.date(now)
  wire.put_status(edit @packet, @session, Status {
    sent_at,
    sound_floor: @stores.sound.floor,
    picture_floor: @stores.pictures.floor,
    sound_settled_until: if has_ended { @spoken_until } else { @stores.sound.settled_until },
    sound_sent_until: if has_ended { @spoken_until } else { @sound_sent_until },
    has_ended,
  })

  @occupy_link(now)
  @statuses.note_status(sent_at, max(now, @pacer.free_at))
}

fn Sender.occupy_link(edit self, now: Duration) {
  claim if now >= old @pacer.free_at { @has_taken(@packet.size, old self, now) }

  @pacer.occupy(@packet.size, @alarm.earliest_start(now))
  if edit @fit is some(fitted) { fitted.occupy(@alarm, @packet.size, now, @speech.need()) }
  @statuses.note_packet(@packet.size, @alarm, now)
}

// All sound goes before any picture, and its copies go last.
fn Sender.write_next_piece(edit self, now: Duration) -> Bool {
  claim if result { @is_packet_timely(old self, now) }
  claim if result { @is_packet_in_turn(old self, now) }
  claim if result {
    @has_taken(@packet.size, old self, now)
  } else {
    @pacer == old @pacer and @alarm == old @alarm and @route == old @route
  }

  if now < @link_for(:sound).free_at { return false }
  if @write_piece_of(:sound, now) { return true }
  if now < @paced_link().free_at { return false }
  prove @paced_link() == (old self).paced_link()
  if @write_copy(now) {
    prove every deadline: Duration {
      if (old self).paced_link().meets(deadline, @packet.size, now) {
        (old self).link_for(:sound).meets(deadline, @packet.size, now)
      }
    }

    return true
  }

  prove identical(@stores.pictures, old @stores.pictures)
    and @link_for(:picture) == (old self).link_for(:picture)
  @write_piece_of(:picture, now)
}

fn Sender.write_copy(edit self, now: Duration) -> Bool {
  proved require @stores.sound.is_idle() and now >= @paced_link().free_at
  claim @script() == (old self).script()
  claim if result {
    wire.decode(@packet, @session) is :piece(header, label, bytes)
      and label.content.track() is :sound
      and @script().allows(:piece(header, label, bytes))
      and not @stores.sound.is_unsent(label.number, header.index)
      and @is_copy_in_turn(old self, label.number, now)
  }

  claim if result { @has_taken(@packet.size, old self, now) }
  claim if not result {
    @has_only_sought_copies(old self) and @stores.sound.is_idle()
  }

  first = @take_due_copy(now) else return false
  @write_piece(:sound, first.frame, first.index, now)

  // A frame with any piece unsent would have its last one unsent.
  prove every at, frame in @stores.sound.frames {
    not @stores.sound.is_unsent(@stores.sound.floor + at, frame.pieces.count() - 1)
  }

  true
}

// Takes the oldest copy that's due and would be in time, and returns its first sending.
fn Sender.take_due_copy(edit self, now: Duration) -> Flight? {
  claim @has_only_sought_copies(old self)
  claim @stores.sound.has_same_work(old @stores.sound)
    and @stores.sound.given == old @stores.sound.given
  claim if result is some(first) {
    @copy_delay is not none
      and is_timely_copy(@stores.sound, first.frame, first.index, (old self).paced_link(), now)
  }

  delay = @copy_delay else return none
  paced = @paced_link()
  loop {
    invariant @stores.sound.has_same_work(old @stores.sound)

    first = try @flights.seek_copy(
      sent => sent.track is :sound and @stores.sound.awaits_copy(sent.frame, sent.index)
    )
    if now < first.sent_at + delay { return none }
    if @planner.take_copy(edit @stores.sound, first.frame, first.index, paced, now) {
      @flights.note_copy()
      return first
    }
  }
}

fn Sender.write_piece_of(edit self, track: Track, now: Duration) -> Bool {
  // No picture is sent or repaired while any sound is waiting for repair.
  proved require track is :sound or @stores.sound.lost == 0
  proved require now >= @pacer.free_at
  claim result or @stores.of(track).is_idle()
  claim @script() == (old self).script()
  claim if result {
    wire.decode(@packet, @session) is :piece(header, label, bytes)
      and label.content.track() == track
      and @script().allows(:piece(header, label, bytes))
  }

  claim if result {
    @is_packet_timely(old self, now) and @is_packet_in_turn(old self, now)
  }

  claim if result {
    @has_taken(@packet.size, old self, now)
  } else {
    @pacer == old @pacer and @alarm == old @alarm and @route == old @route
  }

  paced = @link_for(track)
  edit store = @stores.of(track)
  piece = @planner.take_piece(edit store, paced, now)
  spec planned = store
  store.release()
  (number, index) = piece else return false

  spec released = store
  prove identical(released.frames[number - released.floor], planned.frames[number - planned.floor])
  @write_piece(track, number, index, now)
  spec is_resent = not (old self).stores.of(track).is_unsent(number, index)
  prove if is_resent { could_serve(planned, number, @packet.size, paced, now) } by {
    timely_piece_could_serve(planned, number - planned.floor, @packet.size, paced, now)
  }

  prove if is_resent { could_serve(released, number, @packet.size, paced, now) }
  prove if is_resent {
    could_serve(@stores.of(track), number, @packet.size, paced, now)
  }

  true
}

fn Sender.write_piece(edit self, track: Track, number: Int, index: Int, now: Duration) {
  spec before = (old self).stores.of(track)

  proved require @stores.of(track).has_piece(number, index) and now >= @pacer.free_at
  claim @script() == (old self).script() and @stores.of(track).has_nothing_more_unsent(before)
  claim every other: Int { @stores.of(track).is_kept(other) == before.is_kept(other) }
  claim @has_taken(@packet.size, old self, now)
  claim @packet.size <= before.frames[number - before.floor].label.max_packet_size()
  claim wire.decode(@packet, @session) is :piece(header, label, bytes)
    and label.content.track() == track
    and label.number == number
    and header.index == index
    and @script().allows(:piece(header, label, bytes))

  edit store = @stores.of(track)
  frame = store.frames[number - store.floor]
  header = Header {
    packet_number: @flights.next_number(),
    oldest_awaited: @flights.oldest,
    sent_at: now,
    floor: store.floor,
    due: @route.due(frame.deadline, now),
    index,
  }

  bytes = frame.bytes[frame.label.piece_start(index)..frame.label.piece_start(index + 1)]
  prove frame.label.number == number and frame.label.content.track() == track
  prove frame.label.is_possible() and frame.label.has_piece(index, bytes.size)
  prove @script().allows_piece(frame.label, index, bytes)
  wire.put_piece(edit @packet, @session, header, frame.label, bytes)
  @occupy_link(now)
  flight = Flight { track, frame: number, index, size: @packet.size, sent_at: now }
  if @flights.add(flight) is some(forgotten) { @stores.record(forgotten, false) }
}
