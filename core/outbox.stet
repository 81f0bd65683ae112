// One track at the sender: a bounded store of the frames that may still have to be sent.
import ./gate { Gate }
import ./media { ByteCount, Content, FrameCount, Limits, PacketSize, Serial, Track }
import ./pieces { Fate, Pieces }
import ./script { Original, builds_on, end_of }
import ./wire { Label }

pub type Refused =
  | too_large
  | too_many_needs
  | unknown_need
  | need_too_old
  | sound_overlaps
  | closed

Refused is Shown {
  fn text(self) -> Text {
    match self {
      :too_large => "the frame is larger than max_sound_bytes or max_picture_bytes allows"
      :too_many_needs => "the frame's needs would fill more than half of max_packet_size"
      :unknown_need => "a frame can only need earlier frames of its own track"
      :need_too_old => "the frame needs one that's more than max_frames back"
      :sound_overlaps => "a sound frame can't start before the last one ends"
      :closed => "the sender has been closed"
    }
  }
}

// Totals for one track. The abandoned frames include those that were written off. They may still
// have arrived, if only the reports were lost, so it's the receiver's list that says what's
// missing.
pub data Counts { packets: Int = 0, resent_packets: Int = 0, abandoned_frames: Int = 0 }

// A frame that's written off isn't repaired or offered as a need. But it may yet be delivered, so
// each of its pieces is still sent once. Nothing more is sent of one that's abandoned.
pub type Standing = kept | written_off | abandoned

pub data Stored {
  label: Label,
  deadline: Duration,
  bytes: List<u8>,
  pieces: Pieces,
  // A frame counts for this much until the floor passes it, even if it's abandoned before then,
  // because the receiver may be holding it.
  charge: ByteCount,
  // The last frame that names this one as a need, or else this one. Searches stop there.
  last_dependent: Serial,
  standing: Standing,
  // Whether a report has shown that its latest loss is real.
  is_reported_lost: Bool = false,
} where bytes.size <= charge and label.piece_count > 0

// A frame that's abandoned from the start holds nothing, and counts for nothing.
fn Stored.new(
  take label: Label,
  take bytes: List<u8>,
  deadline: Duration,
  standing: Standing,
) -> Stored {
  var piece_count = label.piece_count, charge = label.charge()
  if standing is :abandoned {
    label.needs = []
    bytes = []
    piece_count = 0
    charge = 0
  }

  bytes.shrink_to_fit()
  pieces = Pieces.new(piece_count)
  last_dependent = label.number
  Stored { label, deadline, bytes, pieces, charge, last_dependent, standing }
}

pub fn Stored.is_abandoned(self) -> Bool { @standing is :abandoned }

fn Stored.waiting_bytes(self) -> Int { (@pieces.unsent + @pieces.lost) * @label.max_packet_size() }

// An abandoned frame keeps only its number and its content.
pub spec fn Stored.is_copy_of(self, original: Original, number: Int) -> Bool {
  @label.number == number
    and @label.content == original.content
    and (@is_abandoned()
      or (original.has_label(@label)
        and @label.is_possible()
        and @label.has_near_needs()
        and @pieces.count() == @label.piece_count
        and @bytes == original.bytes
        and @deadline == original.deadline))
}

// Why a frame is given up.
pub type Cause = losses | full_store

// A word that's written off may only be slow, and if the floor passed it, a later packet could tell
// the receiver to stop waiting. So it's given until its deadline.
type Grace { now: Duration = 0s, latest_cause: Cause = :losses }

// A full store writes off words however far away their deadlines are, so it doesn't wait for those,
// or the hearing might never end.
fn Grace.covers(self, word: Stored) -> Bool {
  word.pieces.written_off > 0 and @now <= word.deadline and @latest_cause is :losses
}

pub type Outbox {
  pub readonly track: Track,
  pub readonly max_packet_size: PacketSize,
  pub readonly max_frames: FrameCount,
  pub readonly max_bytes: ByteCount,
  // The frames from `floor` on. None has a better standing than any that it needs.
  pub readonly floor: Int = 0,
  pub readonly frames: Deque<Stored> = Deque(),
  pub readonly used_bytes: Int = 0,
  // The frames before the floor that the receiver is known to have delivered.
  delivered: Gate,
  // Those, and the ones that were written off.
  maybe_delivered: Gate,
  // Where the last sound frame before the floor ends.
  pub readonly settled_until: Duration = 0s,
  // The lost pieces of the frames that aren't abandoned.
  pub readonly lost: Int = 0,
  // The frames before this one have nothing unsent.
  sent_until: Int = 0,
  // The packets that a self-contained frame is expected to take: as many as the last one did, or as
  // the largest frame since.
  pub readonly fresh_cost: Int = 0,
  pub readonly counts: Counts = Counts {},
  // Only sound has any.
  grace: Grace?,
  // Every frame that it has accepted.
  pub readonly given: ProofOnly<List<Original>> = proof_only([]),
}
  claim @floor >= 0 and @given.size == @floor + @frames.size
  claim every original in @given { original.content.track() == @track }
  claim every at, frame in @frames {
    @given.get(@floor + at) is some(original) and frame.is_copy_of(original, @floor + at)
  }
  claim @settled_until == end_of(@given, @floor)
  // A piece that has been sent never counts as unsent again.
  claim every method { @has_nothing_more_unsent(old self) }
  claim @sent_until <= @given.size and @has_sent_all_before(@sent_until)
  claim @frames.size <= @max_frames
  claim @used_bytes == @frames.items().sum(frame => frame.charge) and @used_bytes <= @max_bytes
  claim @lost == @frames.items().sum(frame => frame.pieces.lost)
  claim every frame in @frames {
    match frame.standing {
      :kept => true
      :written_off => frame.pieces.lost == 0
      :abandoned => frame.pieces.lost == 0 and frame.pieces.unsent == 0
    }
  }

pub fn Outbox.new(track: Track, limits: Limits) -> Outbox {
  claim result.track == track and result.given == []
  claim result.max_frames == limits.max_frames
  claim result.max_bytes
    == if track is :sound { limits.max_sound_bytes } else { limits.max_picture_bytes }

  Outbox {
    track,
    max_packet_size: limits.max_packet_size,
    max_frames: limits.max_frames,
    max_bytes: limits.max_bytes(track),
    delivered: Gate.new(limits.max_frames),
    maybe_delivered: Gate.new(limits.max_frames),
    grace: if track is :sound { Grace {} } else { none },
  }
}

pub fn Outbox.next_number(self) -> Int { @floor + @frames.size }

// Whether the frame has been delivered or will be repaired, and the next frame can reach it.
pub fn Outbox.can_build_on(self, number: Serial) -> Bool {
  @next_number() - @max_frames <= number < @next_number() and @standing_of(number) is :kept
}

fn Outbox.standing_of(self, number: Serial) -> Standing {
  if number >= @floor { return @frames[number - @floor].standing }
  if @delivered.remembers(number) { return :kept }
  if @maybe_delivered.remembers(number) { :written_off } else { :abandoned }
}

fn Outbox.worst_standing(self, needs: [Serial]) -> Standing {
  if needs.all(need => @standing_of(need) is :kept) { return :kept }
  if needs.any(need => @standing_of(need) is :abandoned) { :abandoned } else { :written_off }
}

pub fn Outbox.wants_fresh(self) -> Bool {
  @next_number() == 0 or not @can_build_on(@next_number() - 1)
}

// Stores a frame, and gives up the oldest ones if it needs their room. If it needs a frame that has
// been written off or abandoned, it gets a number, and shares that fate at once.
pub fn Outbox.add(
  edit self,
  content: Content,
  take bytes: List<u8>,
  deadline: Duration,
  take needs: List<Serial>,
) -> Serial fails Refused {
  require content.track() == @track
  claim if fails { identical(self, old self) }
  claim if succeeds {
    result == old @given.size
      and @given
        == old @given + [Original { content, bytes: old bytes, deadline, needs: old needs }]
  }

  claim if succeeds or fails :too_large { allows_needs(@max_packet_size, old needs.size) }
  claim if (old self).has_room(old bytes.size, old needs.size) {
    not fails :too_large and if succeeds { @has_gained(old self, old bytes.size, old needs.size) }
  }

  spec original = Original { content, bytes, deadline, needs }
  spec has_room = @has_room(bytes.size, needs.size)
  label = @label_for(content, bytes.size, needs)
  number = label.number
  @fresh_cost = max(label.piece_count, if label.needs.is_empty() { 0 } else { @fresh_cost })
  var standing = @worst_standing(label.needs)
  if standing is :abandoned {
    @make_room(0)
  } else {
    @make_room(label.charge())

    // Making room may have cost it one of its needs.
    standing = @worst_standing(label.needs)
  }

  prove if has_room {
    @floor == old @floor and identical(@frames, old @frames) and @used_bytes == old @used_bytes
  }

  frame = Stored.new(label, bytes, deadline, standing)
  for need in frame.label.needs { @note_dependent(need, number) }
  if standing is not :kept { @counts.abandoned_frames += 1 }
  @used_bytes += frame.charge
  @frames.push_back(frame)
  @given = proof_only(@given + [original])
  prove @has_nothing_more_unsent(old self)
  prove if has_room {
    @floor == old @floor and @has_gained(old self, old bytes.size, old needs.size)
  }

  if standing is :abandoned { @release() }
  number
}

fn Outbox.note_dependent(edit self, need: Serial, dependent: Serial) {
  claim @frames.size == old @frames.size
  claim @keeps_all_of(old self) and @all_waiting() == (old self).all_waiting()

  if need >= @floor { @frames[need - @floor].last_dependent = dependent }
}

fn Outbox.label_for(self, content: Content, size: Size, take needs: List<Serial>) -> Label {
  claim if succeeds {
    result.piece_count == pieces_for(@max_packet_size, size, old needs.size)
      and result.piece_count * result.max_packet_size()
        <= cost_of(@max_packet_size, size, old needs.size)
  }

  number = @next_number()
  if needs.any(need => need >= number) { fail Refused.unknown_need }
  if needs.any(need => need < number - @max_frames) { fail Refused.need_too_old }
  room = @max_packet_size - wire.max_overhead(needs.size)
  if room < @max_packet_size / 2 { fail Refused.too_many_needs }
  if size > @max_bytes { fail Refused.too_large }
  label = Label { number, content, size, piece_count: max(size.ceil_div(room), 1), needs }
  if label.charge() > @max_bytes { fail Refused.too_large }
  label
}

// The least of a frame that a full packet holds, if the frame has up to so many needs.
fn Outbox.least_room(self, max_needs: u16) -> Int {
  max(@max_packet_size - wire.max_overhead(max_needs), @max_packet_size / 2)
}

// A frame of up to this size can be added without giving up another, unless it's zero.
pub fn Outbox.largest_storable(self, max_needs: u16) -> Size {
  claim every size: Size {
    every need_count: u16 {
      if result > 0
          and size <= result
          and need_count <= max_needs
          and allows_needs(@max_packet_size, need_count) {
        @has_room(size, need_count)
      }
    }
  }

  // Needs take 3 bytes each of half a packet at most, and 8 each of the store.
  need_count = min(Int(max_needs), @max_packet_size / 6)
  free = @max_bytes - @used_bytes - 8 * need_count
  if @frames.size >= @max_frames or free <= 0 { return 0 }
  free - free.ceil_div(@least_room(max_needs))
}

// The packets of a frame of up to this size take no more than `bytes`, unless it's zero.
pub fn Outbox.largest_within(self, bytes: Int, max_needs: u16) -> Size {
  claim every size: Size {
    every need_count: u16 {
      if result > 0
          and size <= result
          and need_count <= max_needs
          and allows_needs(@max_packet_size, need_count) {
        cost_of(@max_packet_size, size, need_count) <= bytes
      }
    }
  }

  room = @least_room(max_needs)

  // A prediction rounds each piece up, so it may count one more byte.
  overhead = @max_packet_size - room + 1
  if bytes <= overhead { return 0 }
  full_packets = bytes / (room + overhead)
  full_packets * room + max(bytes % (room + overhead) - overhead, 0)
}

// The most that the packets of all its unsent and lost pieces take.
pub fn Outbox.waiting_bytes(self) -> Int {
  claim result == @all_waiting() >= 0

  var bytes = 0
  for at in 0..@frames.size {
    invariant bytes == @frames.items()[..at].sum(frame => frame.all_waiting())

    bytes += @frames[at].waiting_bytes()
  }

  bytes
}

// The most that copies of its frames can still take, if they get any.
pub fn Outbox.copy_bytes(self) -> Int {
  claim result == @all_copies() >= 0

  var bytes = 0
  for at in 0..@frames.size {
    invariant bytes == @frames.items()[..at].sum(frame => frame.all_copies())

    frame = @frames[at]
    if frame.standing is :kept {
      bytes += frame.pieces.copies_to_come() * frame.label.max_packet_size()
    }
  }

  bytes
}

fn Outbox.make_room(edit self, charge: Size) {
  require charge <= @max_bytes
  claim @frames.size < @max_frames and @used_bytes + charge <= @max_bytes
  claim @max_frames == old @max_frames and @max_bytes == old @max_bytes
  claim if old @frames.size < @max_frames and old @used_bytes + charge <= @max_bytes {
    identical(self, old self)
  }

  while @frames.size >= @max_frames or @used_bytes + charge > @max_bytes {
    decreases @frames.size

    if @frames[0].pieces.unsent > 0 { @abandon(0) }
    if not @frames[0].pieces.are_accounted_for() { @give_up(0, :full_store) }
    @drop_oldest()
  }
}

// Stops repairing the frame at this position, and all that depend on it. If it may have arrived,
// they still get their first sending. Sound always does, since even a report can skip a packet that
// was only slow.
pub fn Outbox.give_up(edit self, root: Size, cause: Cause) {
  claim @is_left_of(old self) and @has_counted(old self, root)

  frame = @frames[root]
  is_hopeless = @track is :picture and (frame.is_reported_lost or frame.pieces.unsent > 0)
  if edit @grace is some(grace) { grace.latest_cause = cause }
  @demote(root, if is_hopeless { :abandoned } else { :written_off })
}

// Sends no more of the frame at this position, or of any that depend on it.
pub fn Outbox.abandon(edit self, root: Size) {
  claim @is_left_of(old self) and @lost <= old @lost

  @demote(root, :abandoned)
}

// The frames keep their positions until the next `release`.
fn Outbox.demote(edit self, root: Size, standing: Standing) {
  proved require standing is not :kept
  claim @is_left_of(old self) and @lost <= old @lost and @has_counted(old self, root)

  var end = root + 1
  for at in root..@frames.size {
    invariant if at == root {
      identical(self, old self) and end > root
    } else {
      @has_counted(old self, root)
    }

    if at >= end { break }
    frame = @frames[at]
    is_doomed = at == root
      or frame.label.needs.any(
        need => need >= @floor and @frames[need - @floor].standing == standing
      )
    if frame.is_abandoned() or frame.standing == standing or not is_doomed { continue }
    end = max(end, frame.last_dependent - @floor + 1)
    @demote_one(at, standing)
  }
}

fn Outbox.demote_one(edit self, at: Size, standing: Standing) {
  proved require standing is not :kept and @is_wanted(@floor + at)
  claim @frames.size == old @frames.size
  claim @counts.abandoned_frames
    == old @counts.abandoned_frames + Int((old @frames)[at].standing is :kept)

  edit frame = @frames[at]
  @lost -= frame.pieces.lost
  if frame.standing is :kept { @counts.abandoned_frames += 1 }
  frame.standing = standing
  if standing is :written_off {
    frame.pieces.write_off_lost()
  } else {
    frame.bytes = []
    frame.pieces = Pieces.new(0)
  }
}

// Whether the sender has finished with a frame. One that's abandoned has no pieces.
fn Outbox.is_settled(self, frame: Stored) -> Bool {
  frame.pieces.are_accounted_for() and not (@grace is some(grace) and grace.covers(frame))
}

// Stops waiting for the written-off words whose deadlines have passed.
pub fn Outbox.expire_words(edit self, now: Duration) {
  if edit @grace is some(grace) { grace.now = now }
  @release()
}

// Moves the floor past the frames that are settled.
pub fn Outbox.release(edit self) {
  claim @floor >= old @floor
    and identical(@frames.items(), (old @frames.items())[@floor - old @floor..])
  claim every at in 0..@floor - old @floor { (old @frames)[at].pieces.are_accounted_for() }
  claim @all_waiting() <= (old self).all_waiting()

  while @frames.first() is some(oldest) and @is_settled(oldest) {
    decreases @frames.size
    invariant @all_waiting() <= (old self).all_waiting()

    @drop_oldest()
  }
}

fn Outbox.drop_oldest(edit self) {
  require @frames.size > 0, @frames[0].pieces.lost == 0
  claim @all_waiting() <= (old self).all_waiting()

  oldest = @frames.pop_front() else panic("there's a frame to drop")
  @used_bytes -= oldest.charge
  @floor += 1
  if oldest.label.content is :sound(stretch) { @settled_until = stretch.end }
  label = oldest.label
  if not oldest.is_abandoned() and not @maybe_delivered.admit(label.number, label.needs) {
    panic("a frame is abandoned along with its needs")
  }

  if oldest.standing is :kept and not @delivered.admit(label.number, label.needs) {
    panic("a frame is written off along with its needs")
  }
}

// The position of the oldest frame that has an unsent piece.
pub fn Outbox.first_unsent(self) -> Size? {
  claim @has_sent_all_before(@floor + (result else @frames.size))
  claim if result is some(at) { @is_wanted(@floor + at) }

  for at in max(@sent_until - @floor, 0)..@frames.size {
    if @frames[at].pieces.unsent > 0 { return at }
  }

  none
}

pub fn Outbox.has_work(self) -> Bool { @lost > 0 or @first_unsent() is not none }

// Whether it has any work besides repairs that may be needless.
pub fn Outbox.has_sure_work(self) -> Bool {
  @first_unsent() is not none
    or (@lost > 0 and @frames.any(frame => frame.pieces.lost > 0 and frame.is_reported_lost))
}

// Takes a piece of the frame that `first_unsent` found, and returns its index.
pub fn Outbox.take_unsent(edit self, at: Size) -> Int {
  proved require @has_sent_all_before(@floor + at)
  claim (old @frames)[at].pieces.is_unsent(result)
    and @frames[at].pieces.is_awaited(result)
    and @differs_only_in_pieces(old self)

  @sent_until = @floor + at
  @counts.packets += 1
  @frames[at].pieces.take_unsent()
}

pub fn Outbox.take_lost(edit self, at: Size) -> Int {
  claim @frames[at].pieces.lost == (old @frames)[at].pieces.lost - 1 >= 0
  claim (old @frames)[at].pieces.is_lost(result) and @frames[at].pieces.is_awaited(result)
  claim @differs_only_in_pieces(old self)

  @lost -= 1
  @counts.packets += 1
  @counts.resent_packets += 1
  @frames[at].pieces.take_lost()
}

// Whether this piece may still get a copy. A frame that's written off gets none, since its deadline
// doesn't count.
pub fn Outbox.awaits_copy(self, number: Serial, index: Int) -> Bool {
  @frames.get(number - @floor) is some(frame)
    and frame.standing is :kept
    and frame.pieces.is_uncopied(index)
}

// Ends a piece's wait for its copy, whether or not that goes.
pub fn Outbox.take_copy(edit self, at: Size, index: Int, is_sent: Bool) {
  claim @frames[at].pieces.is_awaited(index) and not @awaits_copy(@floor + at, index)
  claim @has_same_work(old self)

  @frames[at].pieces.take_copy(index)
  if not is_sent { return }
  @counts.packets += 1
  @counts.resent_packets += 1
}

// Records what became of a piece, unless its frame is already finished with. A frame that's written
// off waits for this too, so that the floor doesn't overtake its packets.
pub fn Outbox.record(edit self, number: Serial, index: Int, fate: Fate) {
  claim every other: Int { @is_kept(other) == (old self).is_kept(other) }

  if number < @floor or @frames[number - @floor].is_abandoned() { return }
  edit frame = @frames[number - @floor]
  lost_before = frame.pieces.lost
  frame.pieces.record(index, fate)
  if frame.standing is :written_off { frame.pieces.write_off_lost() }
  if lost_before == 0 and frame.pieces.lost > 0 { frame.is_reported_lost = false }
  @lost += frame.pieces.lost - lost_before
}

// Records that a report has skipped a lost packet of this frame.
pub fn Outbox.record_gap(edit self, number: Serial) {
  if number >= @floor { @frames[number - @floor].is_reported_lost = true }
  if @track is :sound or @standing_of(number) is not :written_off { return }

  // It wasn't only reports that were lost, so these pictures would just hold up a fresh one.
  for at in 0..@frames.size {
    if @frames[at].standing is :written_off { @abandon(at) }
  }
}

// Starts again with a receiver that has nothing. What the old one confirmed is lost, and only the
// frames that are still stored, with all their needs, can be repaired.
pub fn Outbox.forget_receiver(edit self) {
  @delivered = Gate.new(@max_frames)
  @maybe_delivered = Gate.new(@max_frames)
  for at in 0..@frames.size {
    if @frames[at].label.needs.any(need => need < @floor) { @abandon(at) }
    @lose_arrived(at)
  }
}

fn Outbox.lose_arrived(edit self, at: Size) {
  claim @frames.size == old @frames.size

  edit frame = @frames[at]
  if frame.standing is not :kept { return }
  lost_before = frame.pieces.lost
  frame.pieces.lose_arrived()
  if frame.pieces.lost > lost_before { frame.is_reported_lost = true }
  @lost += frame.pieces.lost - lost_before
}

// Whether the frame at one position is the frame at `root`, or needs it through any number of
// others, and none of them is abandoned.
pub spec fn Outbox.depends(self, at: Int, root: Int) -> Bool {
  decreases at

  if at < root or at < 0 or at >= @frames.size or @frames[at].is_abandoned() { return false }
  at == root or any need in @frames[at].label.needs {
    0 <= need - @floor < at and @depends(need - @floor, root)
  }
}

pub proof fn dependent_builds_on(outbox: Outbox, at: Int, root: Int) {
  require outbox.depends(at, root)
  claim builds_on(outbox.given, outbox.floor + at, outbox.floor + root)
  decreases at

  floor = outbox.floor
  needs = outbox.frames[at].label.needs
  if at != root
      and needs.first_where(need => 0 <= need - floor < at and outbox.depends(need - floor, root))
        is some(need) {
    dependent_builds_on(outbox, need - floor, root)
  }
}

// Whether the frame with this number is stored, and isn't abandoned.
pub spec fn Outbox.is_wanted(self, number: Int) -> Bool {
  @floor <= number < @given.size and not @frames[number - @floor].is_abandoned()
}

// Whether it isn't written off either.
pub spec fn Outbox.is_kept(self, number: Int) -> Bool {
  @floor <= number < @given.size and @frames[number - @floor].standing is :kept
}

pub spec fn Outbox.has_piece(self, number: Int, index: Int) -> Bool {
  @is_wanted(number) and 0 <= index < @frames[number - @floor].label.piece_count
}

// Whether the frame with this number is stored, and this piece of it has never been sent.
pub spec fn Outbox.is_unsent(self, number: Int, index: Int) -> Bool {
  @floor <= number < @given.size and @frames[number - @floor].pieces.is_unsent(index)
}

pub spec fn Outbox.is_lost(self, number: Int, index: Int) -> Bool {
  @floor <= number < @given.size and @frames[number - @floor].pieces.is_lost(index)
}

// Whether no frame before this number is waiting for a first sending.
pub spec fn Outbox.has_sent_all_before(self, number: Int) -> Bool {
  every at, frame in @frames { @floor + at >= number or frame.pieces.unsent == 0 }
}

// Whether nothing is waiting for a first sending or a repair.
pub spec fn Outbox.is_idle(self) -> Bool { @lost == 0 and @has_sent_all_before(@given.size) }

// Whether it has the same frames, and the same work waiting apart from copies.
pub spec fn Outbox.has_same_work(self, earlier: Outbox) -> Bool {
  @differs_only_in_pieces(earlier)
    and @lost == earlier.lost
    and every at, frame in @frames { frame.pieces.unsent == earlier.frames[at].pieces.unsent }
}

pub spec fn Outbox.has_nothing_more_unsent(self, earlier: Outbox) -> Bool {
  every number in 0..earlier.given.size {
    every index: Int {
      if @is_unsent(number, index) { earlier.is_unsent(number, index) }
    }
  }
}

// Whether the two hold the same frames, apart from any that this one has demoted.
pub spec fn Outbox.is_left_of(self, earlier: Outbox) -> Bool {
  @floor == earlier.floor and @frames.size == earlier.frames.size and every at, frame in @frames {
    before = earlier.frames[at]
    match frame.standing {
      :kept => identical(frame, before)
      :written_off => not before.is_abandoned()
        and frame.pieces.count() == before.pieces.count()
        and frame.pieces.unsent == before.pieces.unsent
      :abandoned => true
    }
  }
}

// Whether a frame may have so many needs.
pub spec fn allows_needs(packet_size: PacketSize, need_count: Size) -> Bool {
  packet_size - wire.max_overhead(need_count) >= packet_size / 2
}

pub spec fn pieces_for(packet_size: PacketSize, size: Size, need_count: Size) -> Int {
  max(size.ceil_div(max(packet_size - wire.max_overhead(need_count), 1)), 1)
}

// The most that such a frame's packets are predicted to take.
pub spec fn cost_of(packet_size: PacketSize, size: Size, need_count: Size) -> Int {
  size + pieces_for(packet_size, size, need_count) * (wire.max_overhead(need_count) + 1)
}

pub spec fn Outbox.has_room(self, size: Size, need_count: Size) -> Bool {
  charge = size + pieces_for(@max_packet_size, size, need_count) + 8 * need_count
  @frames.size < @max_frames and @used_bytes + charge <= @max_bytes
}

// Whether a frame of this size was added without loss to another, and delays the next by no more
// than its cost.
pub spec fn Outbox.has_gained(self, earlier: Outbox, size: Size, need_count: Size) -> Bool {
  @keeps_all_of(earlier)
    and @all_waiting() <= earlier.all_waiting() + cost_of(earlier.max_packet_size, size, need_count)
}

// Whether it still has every frame that wasn't finished with, in the same standing and with the
// same pieces.
pub spec fn Outbox.keeps_all_of(self, earlier: Outbox) -> Bool {
  every at, before in earlier.frames {
    before.pieces.are_accounted_for()
      or (@frames.get(earlier.floor + at - @floor) is some(frame)
        and frame.standing == before.standing
        and identical(frame.pieces, before.pieces))
  }
}

// The bytes of all the packets that are waiting, if each has the longest header.
pub spec fn Outbox.all_waiting(self) -> Int { @frames.items().sum(frame => frame.all_waiting()) }

spec fn Stored.all_waiting(self) -> Int {
  (@pieces.unsent + @pieces.lost) * @label.max_packet_size()
}

// The same for the copies that may still go.
pub spec fn Outbox.all_copies(self) -> Int { @frames.items().sum(frame => frame.all_copies()) }

spec fn Stored.all_copies(self) -> Int {
  if @standing is :kept { @pieces.copies_to_come() * @label.max_packet_size() } else { 0 }
}

// Whether the count of abandoned frames hasn't fallen, and has risen if this frame was kept.
pub spec fn Outbox.has_counted(self, earlier: Outbox, root: Size) -> Bool {
  was_kept = root < earlier.frames.size and earlier.frames[root].standing is :kept
  @counts.abandoned_frames >= earlier.counts.abandoned_frames + Int(was_kept)
}

pub spec fn Outbox.differs_only_in_pieces(self, other: Outbox) -> Bool {
  @floor == other.floor and @frames.size == other.frames.size and every at, frame in @frames {
    frame.label == other.frames[at].label
      and frame.deadline == other.frames[at].deadline
      and frame.standing == other.frames[at].standing
  }
}

// What's sent, lost or confirmed has no bearing on which frames depend on which.
pub proof fn pieces_leave_dependents(a: Outbox, b: Outbox, at: Int, root: Int) {
  require a.differs_only_in_pieces(b)
  claim a.depends(at, root) == b.depends(at, root)
}

// The limit holds for the bytes that are really stored, and not just for the running total.
pub proof fn stored_bytes_are_bounded(outbox: Outbox) {
  claim outbox.frames.items().sum(frame => frame.bytes.size) <= outbox.max_bytes
}
