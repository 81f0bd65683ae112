// Chooses the sender's next packet, and writes it. Times count from the sender's creation.
part of sender

// Pictures and copies of sound always keep to the fitted pace.
fn Sender.fitted_link(self) -> Link { @schedule.fitted_link(@route, @speech) }

// Fitting doesn't hold back sound that's new or is known to be lost.
fn Sender.sound_link(self) -> Link {
  is_held_back = @schedule.is_fitting() and not @stores.sound.has_sure_work()
  if is_held_back { @fitted_link() } else { @schedule.whole_link(@route) }
}

fn Sender.next_work_at(self) -> Duration {
  free_at = @schedule.pacer.free_at
  var sending = if @is_drained() { free_at } else { max(free_at, @schedule.statuses.next_at()) }
  if @stores.sound.has_work() { sending = min(sending, @sound_link().free_at) }
  if @stores.pictures.has_work() { sending = min(sending, @fitted_link().free_at) }
  if @copy_delay is some(delay) and not @is_drained() and @flights.next_to_copy() is some(first) {
    sending = min(sending, max(first.sent_at + delay, @fitted_link().free_at))
  }

  min(sending, @flights.next_judgment(@route.patience()) else sending)
}

fn Sender.notice_losses(edit self, now: Duration) {
  claim @stores.sound.has_nothing_more_unsent(old @stores.sound)
    and @stores.pictures.has_nothing_more_unsent(old @stores.pictures)

  @flights.judge(now, @route.patience(), flight => @stores.record(flight, :lost))
  @flights.find_gaps(lost => @stores.of(lost.track).record_gap(lost.frame))
  @stores.sound.expire_words(now)
  if @flights.are_reports_missing() { @schedule.note_missing_reports(now) }
}

fn Sender.is_drained(self) -> Bool { @phase is :closed and @stores.are_empty() }

fn Sender.write_packet(edit self, now: Duration) -> Bool {
  claim @script() == (old self).script()
  claim if result { @script().allows(wire.decode(@packet, @session)) }

  // Every piece has to wait its turn there.
  claim never uses wire.put_piece except [Sender.write_piece_of, Sender.write_copy]

  // Nothing is resent when its predicted arrival is past every deadline that it could serve.
  claim if result { @is_packet_timely(old self, now) }

  // A copy never goes ahead of a word that's waiting for its first sending.
  claim if result { @is_packet_in_turn(old self, now) }

  // Whatever fitting does, each packet waits for the last to leave at the caller's rate.
  claim @schedule.pacer.rate == old @schedule.pacer.rate
  claim if result {
    @schedule.has_taken(@packet.size, old @schedule, now)
  } else {
    @schedule.pacer.free_at == old @schedule.pacer.free_at
  }

  if @phase is :finished or now < @schedule.pacer.free_at { return false }
  if now < @schedule.statuses.steady_due and not @is_drained() {
    if @write_next_piece(now) { return true }
    if now < @schedule.statuses.next_at() { return false }
  }

  @write_status(now)
  true
}

fn Sender.write_status(edit self, now: Duration) {
  claim @script() == (old self).script()
  claim wire.decode(@packet, @session) is :status(status) and @script().allows_status(status)

  if @is_drained() { @phase = :ending }
  has_ended = @phase is :ending
  sent_at = @schedule.statuses.date(now)
  wire.put_status(edit @packet, @session, Status {
    sent_at,
    sound_floor: @stores.sound.floor,
    picture_floor: @stores.pictures.floor,
    sound_settled_until: if has_ended { @spoken_until } else { @stores.sound.settled_until },
    sound_sent_until: if has_ended { @spoken_until } else { @sound_sent_until },
    has_ended,
  })

  @schedule.note_status(@packet.size, @speech, now)
}

// All sound goes before any picture, and its copies go last.
fn Sender.write_next_piece(edit self, now: Duration) -> Bool {
  claim if result { @is_packet_timely(old self, now) }
  claim if result { @is_packet_in_turn(old self, now) }
  claim if result {
    @schedule.has_taken(@packet.size, old @schedule, now)
  } else {
    identical(@schedule, old @schedule) and @route == old @route
  }

  for_sound = @sound_link()
  if now < for_sound.free_at { return false }
  if @write_piece_of(:sound, for_sound, now) { return true }

  fitted = @fitted_link()
  if now < fitted.free_at { return false }
  prove fitted == (old self).fitted_link()
  if @write_copy(fitted, now) {
    prove every deadline: Duration {
      if fitted.meets(deadline, @packet.size, now) { for_sound.meets(deadline, @packet.size, now) }
    }

    return true
  }

  prove identical(@stores.pictures, old @stores.pictures) and @fitted_link() == fitted
  @write_piece_of(:picture, fitted, now)
}

fn Sender.write_copy(edit self, fitted: Link, now: Duration) -> Bool {
  proved require @stores.sound.is_idle() and fitted == @fitted_link() and now >= fitted.free_at
  claim @script() == (old self).script()
  claim if result {
    wire.decode(@packet, @session) is :piece(header, label, bytes)
      and label.content.track() is :sound
      and @script().allows(:piece(header, label, bytes))
      and not @stores.sound.is_unsent(label.number, header.index)
      and @is_copy_in_turn(old self, label.number, now)
  }

  claim if result { @schedule.has_taken(@packet.size, old @schedule, now) }
  claim if not result {
    @has_only_sought_copies(old self) and @stores.sound.is_idle()
  }

  first = @take_due_copy(fitted, now) else return false
  @write_piece(:sound, first.frame, first.index, now)

  // A frame with any piece unsent would have its last one unsent.
  prove every at, frame in @stores.sound.frames {
    not @stores.sound.is_unsent(@stores.sound.floor + at, frame.pieces.count() - 1)
  }

  true
}

// Takes the oldest copy that's due and would be in time, and returns its first sending.
fn Sender.take_due_copy(edit self, fitted: Link, now: Duration) -> Flight? {
  claim @has_only_sought_copies(old self)
  claim @stores.sound.has_same_work(old @stores.sound)
    and @stores.sound.given == old @stores.sound.given
  claim if result is some(first) {
    @copy_delay is not none and is_timely_copy(@stores.sound, first.frame, first.index, fitted, now)
  }

  delay = @copy_delay else return none
  loop {
    invariant @stores.sound.has_same_work(old @stores.sound)

    first = try @flights.seek_copy(
      sent => sent.track is :sound and @stores.sound.awaits_copy(sent.frame, sent.index)
    )
    if now < first.sent_at + delay { return none }
    if @planner.take_copy(edit @stores.sound, first.frame, first.index, fitted, now) {
      @flights.note_copy()
      return first
    }
  }
}

fn Sender.write_piece_of(edit self, track: Track, link: Link, now: Duration) -> Bool {
  // No picture is sent or repaired while any sound is waiting for repair.
  proved require track is :sound or @stores.sound.lost == 0
  proved require now >= @schedule.pacer.free_at
  claim result or @stores.of(track).is_idle()
  claim @script() == (old self).script()
  claim if result {
    wire.decode(@packet, @session) is :piece(header, label, bytes)
      and label.content.track() == track
      and @script().allows(:piece(header, label, bytes))
  }

  claim if result and link == (old self).link_of(track) { @is_packet_timely(old self, now) }
  claim if result { @is_packet_in_turn(old self, now) }
  claim if result {
    @schedule.has_taken(@packet.size, old @schedule, now)
  } else {
    identical(@schedule, old @schedule) and @route == old @route
  }

  edit store = @stores.of(track)
  piece = @planner.take_piece(edit store, link, now)
  spec planned = store
  store.release()
  (number, index) = piece else return false

  spec released = store
  prove identical(released.frames[number - released.floor], planned.frames[number - planned.floor])
  @write_piece(track, number, index, now)
  spec is_resent = not (old self).stores.of(track).is_unsent(number, index)
  prove if is_resent { could_serve(planned, number, @packet.size, link, now) } by {
    timely_piece_could_serve(planned, number - planned.floor, @packet.size, link, now)
  }

  prove if is_resent { could_serve(released, number, @packet.size, link, now) }
  prove if is_resent {
    could_serve(@stores.of(track), number, @packet.size, link, now)
  }

  true
}

fn Sender.write_piece(edit self, track: Track, number: Int, index: Int, now: Duration) {
  spec before = (old self).stores.of(track)

  proved require @stores.of(track).has_piece(number, index) and now >= @schedule.pacer.free_at
  claim @script() == (old self).script() and @stores.of(track).has_nothing_more_unsent(before)
  claim every other: Int { @stores.of(track).is_kept(other) == before.is_kept(other) }
  claim @schedule.has_taken(@packet.size, old @schedule, now)
  claim @packet.size <= before.frames[number - before.floor].label.max_packet_size()
  claim wire.decode(@packet, @session) is :piece(header, label, bytes)
    and label.content.track() == track
    and label.number == number
    and header.index == index
    and @script().allows(:piece(header, label, bytes))

  edit store = @stores.of(track)
  frame = store.frames[number - store.floor]
  header = Header {
    packet_number: @flights.next_number(),
    oldest_awaited: @flights.oldest,
    sent_at: now,
    floor: store.floor,
    due: @route.due(frame.deadline, now),
    index,
  }

  bytes = frame.bytes[frame.label.piece_start(index)..frame.label.piece_start(index + 1)]
  prove frame.label.number == number and frame.label.content.track() == track
  prove frame.label.is_possible() and frame.label.has_piece(index, bytes.size)
  prove @script().allows_piece(frame.label, index, bytes)
  wire.put_piece(edit @packet, @session, header, frame.label, bytes)
  @schedule.note_packet(@packet.size, @speech, now)
  flight = Flight { track, frame: number, index, size: @packet.size, sent_at: now }
  if @flights.add(flight) is some(forgotten) { @stores.record(forgotten, :lost) }
}
