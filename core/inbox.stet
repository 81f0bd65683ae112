// One track at the receiver. It puts frames together, and delivers each as soon as it's whole and
// its needs have been delivered.
import ./assembly { Assembly }
import ./gate { Gate }
import ./history {
  frame_of, has_needs_first, has_no_repeats, hides_nothing, id_of, is_judged_at,
  lists_nothing_played,
}
import ./ledger { Ledger }
import ./media { ByteCount, Content, Delivery, Frame, FrameCount, FrameId, Limits, Serial, Track }
import ./script { Script, end_of, is_sound_in_order }
import ./wire { Label }

pub type BadPacket = damaged | over_limit | inconsistent

BadPacket is Shown {
  fn text(self) -> Text {
    match self {
      :damaged => "the packet is damaged, or is from another session"
      :over_limit => "the frame doesn't fit in this end's Limits, which should match the sender's"
      :inconsistent => "the packet doesn't fit with what has been sent and received so far"
    }
  }
}

type Slot = unseen | assembling(Assembly) | played(Content) | late(Content)

// Whether the slot records this delivery's content, and whether it was in time.
spec fn Slot.records(self, delivery: Delivery) -> Bool {
  match delivery {
    :play(_, frame) => self is :played(content) and content == frame.content
    :decode_only(_, frame) => self is :late(content) and content == frame.content
  }
}

pub type Inbox {
  pub readonly track: Track,
  max_frames: FrameCount,
  max_bytes: ByteCount,
  gate: Gate,
  // The slots are for the frames from this one on. No frame before it will be delivered any more.
  pub readonly floor: Int = 0,
  slots: Deque<Slot> = Deque(),
  pub readonly held_bytes: Int = 0,
  pub readonly handed_out: ProofOnly<List<Delivery>> = proof_only([]),
}
  claim @floor >= 0
  claim has_no_repeats(@handed_out) and has_needs_first(@handed_out)
  // The gate's record is exactly what's been handed out.
  claim @gate.admitted.size == @handed_out.size and every i, delivery in @handed_out {
    id_of(delivery).track == @track and id_of(delivery).number == @gate.admitted[i]
  }
  // A frame that's been handed out can't be begun again, since its slot says so or has gone.
  claim every delivery in @handed_out {
    id_of(delivery).number < @floor
      or @slots.get(id_of(delivery).number - @floor) is some(slot) and slot.records(delivery)
  }
  claim every at, slot in @slots {
    match slot {
      :unseen => true
      :assembling(frame) =>
        frame.label.number == @floor + at and frame.label.content.track() == @track
      :played(content) | :late(content) => content.track() == @track
        and any delivery in @handed_out { id_of(delivery).number == @floor + at }
    }
  }

pub fn Inbox.new(track: Track, limits: Limits) -> Inbox {
  claim result.track == track and result.handed_out == [] and result.floor == 0
  claim every script: Script { result.follows(script) }

  Inbox {
    track,
    max_frames: limits.max_frames,
    max_bytes: limits.max_bytes(track),
    gate: Gate.new(limits.max_frames),
  }
}

// Stores a piece, unless it's a repeat or its frame is finished with.
pub fn Inbox.add_piece(
  edit self,
  take label: Label,
  index: ByteCount,
  bytes: [u8],
  deadline: MonotonicTime,
) fails BadPacket {
  require label.has_piece(index, bytes.size)
  require label.content.track() == @track
  claim every script: Script {
    if (old self).follows(script) and script.allows_piece(label, index, bytes) { @follows(script) }
  }

  if label.number < @floor { return }
  at = label.number - @floor
  if at >= @slots.size or @slots[at] is :unseen {
    @begin_frame(at, label, deadline)
  } else if @slots[at] is :assembling(known) and known.label != label {
    fail :inconsistent
  }

  if edit @slots[at] is :assembling(frame) { frame.add(index, bytes, deadline) }
}

fn Inbox.begin_frame(edit self, at: Int, take label: Label, deadline: MonotonicTime) {
  proved require label.number == @floor + at and @slots.get(at) is none | some(:unseen)
  proved require label.content.track() == @track and label.piece_count > 0
  claim if succeeds {
    @slots.get(at) is some(:assembling(frame)) and frame.label == label
  }

  claim every script: Script {
    if (old self).follows(script) and script.allows_label(label) { @follows(script) }
  }

  if at >= @max_frames or label.charge() > @max_bytes - @held_bytes { fail BadPacket.over_limit }
  while @slots.size <= at { @slots.push_back(:unseen) }
  @held_bytes += label.charge()
  @slots[at] = :assembling(Assembly.new(label, deadline))
}

// Delivers this frame if it's ready, and then those that were waiting for it.
pub fn Inbox.deliver_from(edit self, number: Serial, now: MonotonicTime) -> List<Delivery> {
  claim @handed_out == old @handed_out + result
  claim every delivery in result {
    id_of(delivery).number >= @floor and is_judged_at(delivery, now)
  }

  claim if (old self).is_ready(number - @floor) {
    result.first() is some(first) and id_of(first).number == number
  }

  claim every script: Script {
    if (old self).follows(script) { @follows(script) }
  }

  var deliveries = List<Delivery>()
  if number < @floor { return deliveries }

  // Needs only point back, so one pass finds them all.
  for at in number - @floor..@slots.size {
    invariant if at == number - @floor {
      deliveries == [] and identical(self, old self)
    } else {
      deliveries.first() is some(first) and id_of(first).number == number
    }

    if @deliver(at, now) is some(delivery) { deliveries.push(delivery) }
    if deliveries.is_empty() { break }
  }

  deliveries
}

fn Inbox.deliver(edit self, at: Int, now: MonotonicTime) -> Delivery? {
  claim @handed_out == old @handed_out + if result is some(delivery) { [delivery] } else { [] }
  claim (result is not none) == (old self).is_ready(at)
  claim if result is some(delivery) {
    id_of(delivery).number == @floor + at and is_judged_at(delivery, now)
  }

  claim every script: Script {
    if (old self).follows(script) { @follows(script) }
  }

  :assembling(waiting) = @slots[at] else return none
  if waiting.pieces_left > 0 { return none }
  if not @gate.admit(waiting.label.number, waiting.label.needs) { return none }

  is_in_time = now <= waiting.deadline
  content = waiting.label.content
  outcome: Slot = if is_in_time { :played(content) } else { :late(content) }
  :assembling(whole) = replace(edit @slots[at], outcome) else panic("the slot was just read")
  @held_bytes -= whole.label.charge()
  id = FrameId { track: @track, number: whole.label.number }
  needs = whole.label.needs.map(number => FrameId { track: @track, number })
  deadline = whole.deadline
  frame = Frame { content, bytes: whole.into_bytes(), deadline, needs }
  delivery: Delivery = if is_in_time { :play(id, frame) } else { :decode_only(id, frame) }
  @handed_out = proof_only(@handed_out + [delivery])
  delivery
}

// Gives up on the frames before `floor`, and moves past those that have been delivered. The ledger
// is told of each in order, whatever order they came in.
pub fn Inbox.settle(edit self, floor: Int, edit ledger: Ledger) {
  claim @floor >= max(floor, old @floor) and ledger.settled_until >= old ledger.settled_until
  claim if @track is :picture { identical(ledger, old ledger) }
  claim if @is_accounted_for(old ledger) { @is_accounted_for(ledger) }
  claim every script: Script {
    if (old self).follows(script) { @follows(script) }
  }

  claim every script: Script {
    if (old self).agrees_with(old ledger, script) and floor <= script.sound.size {
      @agrees_with(ledger, script)
        and ledger.settled_until <= max(old ledger.settled_until, script.sound_end())
    }
  }

  while @slots.first() is some(slot) and (@floor < floor or slot is :played(_) | :late(_)) {
    decreases @slots.size
    invariant every script: Script {
      if (old self).follows(script) { @follows(script) }
    }

    invariant every script: Script {
      if (old self).agrees_with(old ledger, script) {
        @agrees_with(ledger, script)
          and ledger.settled_until <= max(old ledger.settled_until, script.sound_end())
      }
    }

    match slot {
      :played(:sound(stretch)) => ledger.hear(stretch)
      :late(:sound(stretch)) => ledger.miss_until(stretch.end)
      :assembling(frame) => @held_bytes -= frame.label.charge()
      :played(:picture) | :late(:picture) | :unseen => {}
    }

    @slots.pop_front()
    @floor += 1
  }

  @floor = max(@floor, floor)
}

// Gives up on every frame that it has heard of.
pub fn Inbox.settle_all(edit self, edit ledger: Ledger) {
  @settle(@floor + @slots.size, edit ledger)
}

// Whether the frame in this slot is whole, and the gate knows that its needs have been delivered.
spec fn Inbox.is_ready(self, at: Int) -> Bool {
  0 <= at < @slots.size
    and @slots[at] is :assembling(frame)
    and frame.pieces_left == 0
    and every need in frame.label.needs { @gate.remembers(need) }
}

pub spec fn Inbox.is_accounted_for(self, ledger: Ledger) -> Bool {
  hides_nothing(ledger.missing, ledger.settled_until, @handed_out)
}

// Whether every frame that it holds, or has handed out, is the script's frame of that number.
pub spec fn Inbox.follows(self, script: Script) -> Bool {
  is_handed_out_right = every delivery in @handed_out {
    script.frame(@track, id_of(delivery).number) is some(original)
      and original.matches(frame_of(delivery))
  }

  is_handed_out_right
    and (@slots.size == 0 or @floor + @slots.size <= script.count(@track))
    and every slot in @slots {
      if slot is :assembling(frame) {
        script.frame(@track, frame.label.number) is some(original)
          and original.has_label(frame.label)
          and frame.is_part_of(original.bytes)
      }
    }
}

// Whether the ledger has been told of all the sound that was played before the floor, and of no
// time after the floor while any frame is left.
pub spec fn Inbox.agrees_with(self, ledger: Ledger, script: Script) -> Bool {
  @track is :sound
    and is_sound_in_order(script.sound)
    and @follows(script)
    and @floor <= script.sound.size
    and (ledger.settled_until <= end_of(script.sound, @floor)
      or (script.is_closed and @floor == script.sound.size))
    and lists_nothing_played(ledger.missing, @handed_out)
    and every delivery in @handed_out {
      if id_of(delivery).number < @floor {
        end_of(script.sound, id_of(delivery).number + 1) <= ledger.settled_until
      }
    }
}
