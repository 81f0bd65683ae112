// Chooses which of a track's frames to send a piece of, and abandons those that are past saving.
import ./link { Link }
import ./media { Serial }
import ./outbox { Outbox, Stored, dependent_builds_on, pieces_leave_dependents }
import ./policy { Price, Repair, Rescue }
import ./script { builds_on }
import ./wire

// The lists are scratch space. All but the chain have an item for each position in the store.
pub type Planner {
  price: Price,
  // The newest word that's been checked against the queue ahead of it.
  last_checked_word: Int? = none,
  is_broken: List<Bool> = [],
  is_dependent: List<Bool> = [],
  is_needed: List<Bool> = [],
  bytes_until_ready: List<Int> = [],
  chain: List<Size> = [],
}

pub fn Planner.new(price: Price) -> Planner { Planner { price } }

// Takes the piece to send next, and returns its frame's number and its index. Repairs go first,
// unless a new word shouldn't wait for them.
pub fn Planner.take_piece(
  edit self,
  edit outbox: Outbox,
  link: Link,
  now: Duration,
) -> (Int, Int)? {
  claim if result is none { outbox.is_idle() }

  claim if result is some((number, index)) {
    outbox.has_piece(number, index)
      and outbox.frames[number - outbox.floor].pieces.is_awaited(index)
      and ((old outbox).is_unsent(number, index) or (old outbox).is_lost(number, index))
  }

  // A piece is only resent if it and the rest of its frame's lost pieces are predicted to meet that
  // frame's deadline, or the deadline of one that depends on it.
  claim if result is some((number, index)) and not (old outbox).is_unsent(number, index) {
    is_timely(outbox, number - outbox.floor, 1, link, now)
  }

  // Most calls find nothing to send, so they skip the steps below.
  if not outbox.has_work() { return none }

  @review_newest_chain(edit outbox, link, now)
  if @word_before_repair(edit outbox, link, now) is some(at) {
    return (outbox.floor + at, outbox.take_unsent(at))
  }

  if @next_repair(edit outbox, link, now) is some(at) {
    spec before = outbox
    index = outbox.take_lost(at)
    prove every i in 0..outbox.frames.size { outbox.depends(i, at) == before.depends(i, at) } by {
      pieces_leave_dependents(outbox, before, i, at)
    }

    return (outbox.floor + at, index)
  }

  at = try @next_unsent(edit outbox, link, now)
  (outbox.floor + at, outbox.take_unsent(at))
}

// Gives a piece's copy its turn, and returns whether it goes. One that would be too late doesn't,
// but its frame isn't given up, since the first sending will most likely arrive.
pub fn Planner.take_copy(
  edit self,
  edit outbox: Outbox,
  number: Serial,
  index: Int,
  link: Link,
  now: Duration,
) -> Bool {
  require outbox.awaits_copy(number, index)
  claim outbox.has_same_work(old outbox) and not outbox.awaits_copy(number, index)
  claim if result { is_timely_copy(outbox, number, index, link, now) }

  at = number - outbox.floor
  frame = outbox.frames[at]
  arrival = link.predicted_arrival(frame.label.max_packet_size(), now)

  // Its own deadline nearly always settles it, which spares each copy a search of the whole chain.
  is_in_time = arrival <= frame.deadline or @rescue(outbox, at, arrival).worth > 0
  prove every i in 0..outbox.frames.size {
    if outbox.depends(i, at) { builds_on(outbox.given, outbox.floor + i, number) }
  } by {
    dependent_builds_on(outbox, i, at)
  }

  outbox.take_copy(at, index, is_in_time)
  is_in_time
}

// Returns the position of the next unsent sound, if the next repair may be needless. Otherwise lost
// reports would fill the link with repeats of what the court has already heard.
fn Planner.word_before_repair(edit self, edit outbox: Outbox, link: Link, now: Duration) -> Size? {
  claim outbox.is_left_of(old outbox)
  claim if result is some(at) { outbox.has_sent_all_before(outbox.floor + at) }

  if outbox.track is :picture or outbox.lost == 0 or outbox.first_unsent() is none { return none }
  repair = try @next_repair(edit outbox, link, now)
  if outbox.frames[repair].is_reported_lost { return none }
  @next_unsent(edit outbox, link, now)
}

// Each new frame brings its chain a later deadline, so a chain that's still growing never runs out
// of time by itself. This stops it growing when it's better to start again.
fn Planner.review_newest_chain(edit self, edit outbox: Outbox, link: Link, now: Duration) {
  claim outbox.is_left_of(old outbox)

  match outbox.track {
    :picture => @review_newest_picture(edit outbox, link, now)
    :sound => @review_newest_word(edit outbox, link, now)
  }
}

// Gives up the frames that hold the chain back, if a fresh picture would be cheaper.
fn Planner.review_newest_picture(edit self, edit outbox: Outbox, link: Link, now: Duration) {
  claim outbox.is_left_of(old outbox)

  if not is_in_trouble(outbox, link, now) or outbox.wants_fresh() { return }
  @find_newest_chain(outbox)
  if @chain.sum(at => arrears(outbox.frames[at], now)) <= outbox.fresh_cost { return }
  for at in reverse @chain {
    if arrears(outbox.frames[at], now) > 0 { outbox.give_up(at, :losses) }
  }
}

// Sound isn't given up for its cost, but only if it would be late after what has to go before it.
fn Planner.review_newest_word(edit self, edit outbox: Outbox, link: Link, now: Duration) {
  claim outbox.is_left_of(old outbox)

  // By the time that the oldest word is late, all those behind it may be. So each word is also
  // checked once as it joins a queue.
  number = outbox.next_number() - 1
  has_joined_queue = @last_checked_word != number and is_newest_queued(outbox)
  if has_joined_queue { @last_checked_word = number }
  if not (has_joined_queue or is_in_trouble(outbox, link, now)) or outbox.wants_fresh() { return }

  @find_newest_chain(outbox)
  newest = @chain[0]
  word = outbox.frames[newest]
  needs = waiting_in(outbox, @chain[1..])
  if needs.unsent > 0 and first_arrival(outbox, word, needs, link, now) > word.deadline {
    // None of it has gone, since its needs go first, and sending it would only delay later words.
    outbox.abandon(newest)
  } else if needs.lost > 0
      and link.predicted_arrival(needs.unsent + needs.lost, now) > word.deadline {
    // The needs that seem lost may have arrived, so this only writes it off, and it's still sent.
    outbox.give_up(newest, :losses)
  }
}

fn is_in_trouble(outbox: Outbox, link: Link, now: Duration) -> Bool {
  outbox.lost > 0 or is_behind(outbox, link, now)
}

// Whether the oldest unsent frame is predicted to be late.
fn is_behind(outbox: Outbox, link: Link, now: Duration) -> Bool {
  outbox.first_unsent() is some(at) and is_late(outbox.frames[at], link, now)
}

// Whether the newest frame has to wait for an older one's first sending.
fn is_newest_queued(outbox: Outbox) -> Bool {
  outbox.first_unsent() is some(at) and at < outbox.frames.size - 1
}

// The most bytes that some frames' unsent and lost pieces take.
type Waiting { unsent: Int = 0, lost: Int = 0 }

fn waiting_in(outbox: Outbox, positions: [Size]) -> Waiting {
  var waiting = Waiting {}
  for at in positions {
    frame = outbox.frames[at]
    waiting.unsent += unsent_bytes(frame)
    waiting.lost += frame.pieces.lost * frame.label.max_packet_size()
  }

  waiting
}

// When the newest word's first sending is predicted to arrive, if no repair goes before it.
fn first_arrival(
  outbox: Outbox,
  word: Stored,
  needs: Waiting,
  link: Link,
  now: Duration,
) -> Duration {
  // Late frames give way, so in a queue that's behind, it's only sure to wait for its own needs.
  if is_behind(outbox, link, now) {
    return link.predicted_arrival(needs.unsent + unsent_bytes(word), now)
  }

  link.predicted_arrival(usual_queue(outbox), now)
}

// What all the unsent pieces are likely to take. The longest headers would condemn a long queue
// that's in time.
fn usual_queue(outbox: Outbox) -> Int {
  var bytes = 0
  for frame in outbox.frames {
    bytes += frame.pieces.unsent
      * (frame.label.size / frame.label.piece_count + wire.usual_overhead)
  }

  bytes
}

// Finds the positions of the newest frame and of all that it depends on, with the newest first.
fn Planner.find_newest_chain(edit self, outbox: Outbox) {
  size = outbox.frames.size
  @chain.clear()
  @is_needed.clear()
  @is_needed.grow_to(size, false)
  @is_needed[size - 1] = true
  for at in reverse 0..size {
    if not @is_needed[at] { continue }
    @chain.push(at)
    for need in outbox.frames[at].label.needs {
      if need >= outbox.floor { @is_needed[need - outbox.floor] = true }
    }
  }
}

// The packets by which a frame holds its chain back: those lost, and those overdue and still
// unsent. A lost one counts until its repair is confirmed. Otherwise, in an outage, each loss would
// look cheap as it was noticed, and an ever longer chain would be resent again and again.
fn arrears(frame: Stored, now: Duration) -> Int {
  frame.pieces.lost
    + frame.pieces.resent
    + if now > frame.deadline { frame.pieces.unsent } else { 0 }
}

// Returns the position of the frame whose repair goes next.
fn Planner.next_repair(edit self, edit outbox: Outbox, link: Link, now: Duration) -> Size? {
  claim if result is some(at) { is_timely(outbox, at, 0, link, now) } else { outbox.lost == 0 }
  claim outbox.is_left_of(old outbox)

  while outbox.lost > 0 {
    abandoned_before = outbox.counts.abandoned_frames
    best = @survey(edit outbox, link, now)

    // If a chain was abandoned, the other repairs may now rescue less than was counted.
    if outbox.counts.abandoned_frames == abandoned_before { return best }
  }

  none
}

// Only weighs a damaged frame if nothing that it needs is damaged too. Its repair would be no use
// until theirs are made, and they're credited with whatever it would rescue.
fn Planner.survey(edit self, edit outbox: Outbox, link: Link, now: Duration) -> Size? {
  claim outbox.is_left_of(old outbox)
  claim outbox.counts.abandoned_frames >= old outbox.counts.abandoned_frames
  claim if outbox.counts.abandoned_frames == old outbox.counts.abandoned_frames {
    if result is some(at) { is_timely(outbox, at, 0, link, now) } else { outbox.lost == 0 }
  }

  @is_broken.grow_to(outbox.frames.size, false)
  var best: (Size, Repair)? = none
  for at in 0..outbox.frames.size {
    invariant outbox.counts.abandoned_frames >= old outbox.counts.abandoned_frames
    invariant if outbox.counts.abandoned_frames == old outbox.counts.abandoned_frames {
      identical(outbox, old outbox)
        and if best is some((chosen, _)) {
          is_timely(outbox, chosen, 0, link, now)
        } else {
          every i in 0..at { not @is_broken[i] and outbox.frames[i].pieces.lost == 0 }
        }
    }

    frame = outbox.frames[at]
    must_wait = needs_any(frame, outbox.floor, 0, @is_broken[..at])
    @is_broken[at] = must_wait or frame.pieces.lost > 0
    if must_wait or frame.pieces.lost == 0 { continue }

    cost = u32(frame.pieces.lost)
    arrival = link.predicted_arrival(cost * frame.label.max_packet_size(), now)
    repair = Repair { cost, rescue: @rescue(outbox, at, arrival) }
    if policy.judge(outbox.track, repair, @price) is not :resend {
      outbox.give_up(at, :losses)
    } else if best is not some((_, rival)) or repair.outranks(rival) {
      best = (at, repair)
    }
  }

  best.map(((at, _)) => at)
}

// Returns the position of the oldest frame that has a piece to send for the first time. One that's
// only predicted to be late still goes if it's in nobody's way, so that a bad prediction can't
// silence the hearing.
fn Planner.next_unsent(edit self, edit outbox: Outbox, link: Link, now: Duration) -> Size? {
  claim if old outbox.lost == 0 { outbox.lost == 0 }
  claim outbox.has_sent_all_before(outbox.floor + (result else outbox.frames.size))
  claim outbox.is_left_of(old outbox)

  while outbox.first_unsent() is some(at) {
    invariant if old outbox.lost == 0 { outbox.lost == 0 }

    if not is_late(outbox.frames[at], link, now) { return at }
    has_expired = now > outbox.frames[at].deadline and @rescue(outbox, at, now).worth == 0
    if not has_expired and not @should_give_way(outbox, at, link, now) { return at }
    outbox.abandon(at)
  }

  none
}

// Whether the oldest unsent frame can't be in time for itself or anything that depends on it, while
// another frame could be, but not if it waited its turn.
fn Planner.should_give_way(
  edit self,
  outbox: Outbox,
  oldest: Size,
  link: Link,
  now: Duration,
) -> Bool {
  @is_dependent.grow_to(outbox.frames.size, false)
  @bytes_until_ready.grow_to(outbox.frames.size, 0)
  var queued = 0, is_in_the_way = false
  for at in oldest..outbox.frames.size {
    frame = outbox.frames[at]
    if frame.is_abandoned() { continue }

    // Of its unsent needs only the costliest counts, since they may share needs of their own.
    var bytes = 0
    for need in frame.label.needs {
      if need >= outbox.floor + oldest {
        bytes = max(bytes, @bytes_until_ready[need - outbox.floor])
      }
    }

    bytes += unsent_bytes(frame)
    queued += unsent_bytes(frame)
    @bytes_until_ready[at] = bytes
    @is_dependent[at] = at == oldest or needs_any(frame, outbox.floor, oldest, @is_dependent[..at])
    if link.predicted_arrival(bytes, now) > frame.deadline { continue }
    if @is_dependent[at] { return false }
    if link.predicted_arrival(queued, now) > frame.deadline { is_in_the_way = true }
  }

  is_in_the_way
}

// Whether a frame's unsent pieces would miss its own deadline, even if they went next.
fn is_late(frame: Stored, link: Link, now: Duration) -> Bool {
  link.predicted_arrival(unsent_bytes(frame), now) > frame.deadline
}

fn unsent_bytes(frame: Stored) -> Int { frame.pieces.unsent * frame.label.max_packet_size() }

// What it would rescue if the frame at `root` were whole at `arrival`. Frames of a worse standing
// than its own don't count.
fn Planner.rescue(edit self, outbox: Outbox, root: Size, arrival: Duration) -> Rescue {
  proved require outbox.is_wanted(outbox.floor + root)
  claim if result.worth > 0 { serves(outbox, root, arrival) }
  claim @is_broken == old @is_broken

  @is_dependent.grow_to(outbox.frames.size, false)
  standing = outbox.frames[root].standing
  var rescue = Rescue {}, end = root + 1
  for at in root..outbox.frames.size {
    invariant every i in root..at {
      if @is_dependent[i] { outbox.depends(i, root) }
    }

    if at >= end { break }
    frame = outbox.frames[at]
    depends = at == root
      or (frame.standing == standing and needs_any(frame, outbox.floor, root, @is_dependent[..at]))
    @is_dependent[at] = depends
    if not depends { continue }

    end = max(end, frame.last_dependent - outbox.floor + 1)
    if at == outbox.frames.size - 1 { rescue.holds_newest = true }
    if arrival <= frame.deadline {
      rescue.worth += worth(frame)
      rescue.first_deadline = min(rescue.first_deadline else frame.deadline, frame.deadline)
    }
  }

  rescue
}

// Whether a frame needs one that's flagged. The flags before position `from` are stale.
fn needs_any(frame: Stored, floor: Int, from: Size, flags: [Bool]) -> Bool {
  frame.label.needs.any(need => need >= floor + from and flags[need - floor])
}

fn worth(frame: Stored) -> Int {
  match frame.label.content {
    :sound(stretch) => (stretch.end - stretch.start).micros()
    :picture => 1
  }
}

// Whether the frame at `root`, or one that depends on it, has a deadline that this arrival meets.
spec fn serves(outbox: Outbox, root: Size, arrival: Duration) -> Bool {
  any at in 0..outbox.frames.size {
    outbox.depends(at, root)
      and outbox.frames[at].standing == outbox.frames[root].standing
      and arrival <= outbox.frames[at].deadline
  }
}

// Whether the lost pieces of the frame at `root`, and those just taken, would all arrive in time
// for it or for a frame that depends on it. Only a kept frame's deadline counts.
pub spec fn is_timely(outbox: Outbox, root: Int, taken: Int, link: Link, now: Duration) -> Bool {
  frame = outbox.frames.get(root) else return false
  bytes = (frame.pieces.lost + taken) * frame.label.max_packet_size()
  any at in 0..outbox.frames.size {
    outbox.depends(at, root)
      and outbox.frames[at].standing is :kept
      and link.meets(outbox.frames[at].deadline, bytes, now)
  }
}

// Whether a packet of this size, for the frame numbered `root`, would meet the deadline of a frame
// that builds on it and is still kept. The needs and deadlines are those that the caller gave.
pub spec fn could_serve(outbox: Outbox, root: Int, size: Int, link: Link, now: Duration) -> Bool {
  any number in root..outbox.given.size {
    builds_on(outbox.given, number, root)
      and outbox.is_kept(number)
      and link.meets(outbox.given[number].deadline, size, now)
  }
}

// Whether this piece has been sent before, and another packet of it could serve a deadline.
pub spec fn is_timely_copy(
  outbox: Outbox,
  number: Int,
  index: Int,
  link: Link,
  now: Duration,
) -> Bool {
  outbox.has_piece(number, index)
    and not outbox.is_unsent(number, index)
    and could_serve(
      outbox,
      number,
      outbox.frames[number - outbox.floor].label.max_packet_size(),
      link,
      now,
    )
}

pub proof fn timely_piece_could_serve(
  outbox: Outbox,
  root: Int,
  size: Int,
  link: Link,
  now: Duration,
) {
  require is_timely(outbox, root, 1, link, now)
  require size <= outbox.frames[root].label.max_packet_size()
  claim could_serve(outbox, outbox.floor + root, size, link, now)

  prove every at in 0..outbox.frames.size {
    if outbox.depends(at, root) {
      builds_on(outbox.given, outbox.floor + at, outbox.floor + root)
    }
  } by {
    dependent_builds_on(outbox, at, root)
  }
}
