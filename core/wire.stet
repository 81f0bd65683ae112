// The packets, and their bytes.
//
// A packet is a tag byte, its fields, and a CRC-32C of those that starts from the session's number.
// Numbers are LEB128 varints, and times are zigzag varints of microseconds. The `put_` functions
// show the fields' order. The sender counts time from when it was created. The receiver sets its
// count by its first packet, and keeps it on its own clock from then on.
part layout

import crc
import cursor { Cursor }
import leb128
import ./media { ByteCount, Content, Serial, Stretch }

const sound_tag: u8 = 0x10
const picture_tag: u8 = 0x20
const status_tag: u8 = 0x30
const report_tag: u8 = 0x40

// In a piece's tag, this bit says that its deadline is `:at`. In the others, it's `has_ended`.
const flag: u8 = 1

const checksum_size = 4
const max_run_size = 14

// How long the receiver waits after a packet, so that one report can answer several.
pub const report_delay = 5ms

pub type Packet = piece(Header, Label, [u8]) | status(Status) | report(Report)

// Describes a frame. Every piece repeats it, so that any of them can be the first to arrive.
pub data Label {
  number: Serial,
  content: Content,
  size: ByteCount,
  piece_count: ByteCount,
  needs: List<Serial>,
}

// What the frame counts for in a store: its bytes, a byte for each piece, and its needs. The two
// ends count alike, so whatever fits in the sender's store fits in the receiver's.
pub fn Label.charge(self) -> Int { @size + @piece_count + 8 * @needs.size }

// A frame is cut into nearly equal pieces. Returns where one starts, and the one before it ends.
pub fn Label.piece_start(self, index: ByteCount) -> Int {
  claim result == @start_of(index)

  @size * index / @piece_count
}

pub spec fn Label.start_of(self, index: Int) -> Int {
  if @piece_count > 0 { @size * index / @piece_count } else { 0 }
}

// Each byte of a frame is in one of its pieces.
pub proof fn pieces_cover(label: Label, count: Int, at: Int) {
  require count >= 0 and 0 <= at < label.start_of(count)
  claim any index in 0..count { label.start_of(index) <= at < label.start_of(index + 1) }

  if count > 0 and at < label.start_of(count - 1) { pieces_cover(label, count - 1, at) }
}

// Whether the frame has a piece with this index and size.
pub fn Label.has_piece(self, index: ByteCount, size: Size) -> Bool {
  index < @piece_count and size == @piece_start(index + 1) - @piece_start(index)
}

// Whether a sender could have made this label.
pub spec fn Label.is_possible(self) -> Bool {
  0 < @piece_count <= max(@size, 1) and are_earlier(@needs, @number)
}

// Whether its needs are few and near enough for `max_overhead`.
pub spec fn Label.has_near_needs(self) -> Bool { are_near(@needs, @number) }

spec fn are_near(needs: [Serial], number: Serial) -> Bool {
  needs.size < 1 << 21 and every need in needs { number - need < 1 << 21 }
}

spec fn are_earlier(needs: [Serial], number: Serial) -> Bool {
  needs.size <= 1 << 30 and every need in needs { need < number }
}

// No packet of this frame is larger.
pub fn Label.max_packet_size(self) -> Int {
  require @piece_count > 0
  claim never panics
  claim every index in 0..@piece_count {
    @start_of(index + 1) - @start_of(index) + max_overhead(@needs.size) <= result
  }

  @size.ceil_div(@piece_count) + max_overhead(@needs.size)
}

// What differs between the packets of one frame.
pub data Header {
  packet_number: Serial,
  // The sender has no use for news of any packet before this one.
  oldest_awaited: Serial,
  sent_at: Duration,
  // The sender has finished with all of this track's frames before this one.
  floor: Serial,
  due: Due,
  index: ByteCount,
}

// A deadline is given on the receiver's clock, or until the sender knows that clock, from arrival.
pub type Due = at(Duration) | within(Duration)

// Sent at intervals, so that the receiver learns of losses even if no more frames follow them.
pub data Status {
  sent_at: Duration,
  sound_floor: Serial,
  picture_floor: Serial,
  // Where the sound before the floor ends, and where all the sound so far ends. Once the hearing
  // has ended, both reach any sound that was refused too.
  sound_settled_until: Duration,
  sound_sent_until: Duration,
  has_ended: Bool,
}

// The receiver's answer. Its runs are the packets that arrived, with the newest first.
pub data Report { author: ReceiverId, echo: Echo, runs: List<Run>, has_ended: Bool }

// Tells one session's receivers apart: when the first packet that this one got was sent, and what
// its machine's clock read when that arrived.
pub data ReceiverId { joined_at: Duration, clock_reading: Duration }

// When the latest packet left and arrived, each by that end's clock, and how long ago it arrived.
pub data Echo { sent_at: Duration, arrived_at: Duration, held_for: Duration }

pub data Run { first: Serial, last: Serial }

// The bytes were damaged, or belong to another session or protocol.
pub data Damaged {}

// The sender's predictions rest on the sizes below, so review them if a packet's fields change. A
// varint's size depends on its value, so each kind of packet has a usual size, a generous one
// that's a little more, and a limit. None includes the envelope.

// A piece's overhead is the bytes that its packet has besides its share of the frame.
pub const usual_overhead = 32
pub const generous_overhead = usual_overhead + 8

pub fn max_overhead(need_count: Size) -> Int { 88 + 3 * need_count }

pub const usual_status_size = 20
pub const generous_status_size = usual_status_size + 10

// A tag, three times, two frame numbers and a checksum.
pub const max_status_size = 1 + 3 * 9 + 2 * 7 + checksum_size

// The headers of UDP and IP.
pub const envelope_size = 28

pub fn put_piece(edit out: List<u8>, session: u32, header: Header, label: Label, bytes: [u8]) {
  claim if label.is_possible() and label.has_piece(header.index, bytes.size) {
    decode(out, session) == :piece(header, label, bytes)
  }

  claim if label.has_near_needs() { out.size <= bytes.size + max_overhead(label.needs.size) }

  (due_flag, due) = match header.due {
    :at(time) => (flag, time)
    :within(time) => (u8(0), time)
  }

  start(edit out, due_flag | if label.content is :picture { picture_tag } else { sound_tag })
  put_number(edit out, header.packet_number)
  put_earlier(edit out, header.oldest_awaited, header.packet_number)
  put_time(edit out, header.sent_at)
  put_time(edit out, due)
  put_number(edit out, label.number)
  put_earlier(edit out, header.floor, label.number)
  put_number(edit out, label.size)
  put_number(edit out, label.piece_count)
  put_number(edit out, header.index)
  if label.content is :sound(stretch) {
    put_time(edit out, stretch.start)
    put_time(edit out, stretch.end - stretch.start)
  }

  prove out.size <= 80
  put_needs(edit out, label.needs, label.number)
  out.extend(bytes)
  prove out == piece_body(Piece { header, label, bytes })
  seal(edit out, session)
}

fn put_needs(edit out: List<u8>, needs: [Serial], number: Serial) {
  claim out == old out + needs_bytes(needs, number)
  claim if are_near(needs, number) { out.size <= old out.size + 3 + 3 * needs.size }

  put_number(edit out, needs.size)
  for i, need in needs {
    invariant out == old out + number_bytes(needs.size) + distances(needs[..i], number)
    invariant if are_near(needs, number) { out.size <= old out.size + 3 + 3 * i }

    put_earlier(edit out, need, number)
  }
}

pub fn put_status(edit out: List<u8>, session: u32, status: Status) {
  claim decode(out, session) == :status(status)
  claim out.size <= max_status_size

  start(edit out, status_tag | u8(Int(status.has_ended)))
  put_time(edit out, status.sent_at)
  put_number(edit out, status.sound_floor)
  put_number(edit out, status.picture_floor)
  put_time(edit out, status.sound_settled_until)
  put_time(edit out, status.sound_sent_until)
  seal(edit out, session)
}

// Leaves out the oldest runs if they don't all fit in `max_size`.
pub fn put_report(edit out: List<u8>, session: u32, report: Report, max_size: Size) {
  start(edit out, report_tag | u8(Int(report.has_ended)))
  put_time(edit out, report.author.joined_at)
  put_time(edit out, report.author.clock_reading)
  put_time(edit out, report.echo.sent_at)
  put_time(edit out, report.echo.arrived_at)
  put_time(edit out, report.echo.held_for)
  for i, run in report.runs {
    if out.size + max_run_size + checksum_size > max_size { break }
    if i == 0 {
      put_number(edit out, run.last)
    } else {
      put_earlier(edit out, run.last, report.runs[i - 1].first)
    }

    put_earlier(edit out, run.first, run.last)
  }

  seal(edit out, session)
}

fn start(edit out: List<u8>, tag: u8) {
  out.clear()
  out.push(tag)
}

fn seal(edit out: List<u8>, session: u32) {
  claim out == sealed(old out, session)

  out.put_le32(crc.crc32c(session, out))
}

fn put_number(edit out: List<u8>, number: Size) {
  claim out == old out + number_bytes(number)

  leb128.put(edit out, u64(number))
}

fn put_earlier(edit out: List<u8>, earlier: Serial, later: Serial) {
  require earlier <= later
  claim out == old out + number_bytes(later - earlier)

  put_number(edit out, later - earlier)
}

fn put_time(edit out: List<u8>, time: Duration) {
  claim out == old out + time_bytes(time) and out.size <= old out.size + 9

  leb128.put_zigzag(edit out, time.micros())
}

pub fn decode(bytes: [u8], session: u32) -> Packet fails Damaged {
  claim never panics
  claim terminates
  claim if succeeds and result is :piece(header, label, piece) {
    label.has_piece(header.index, piece.size)
  }

  claim every status: Status {
    if bytes == sealed(status_body(status), session) { succeeds and result == :status(status) }
  }

  claim every sent: Piece {
    if sent.is_possible() and bytes == sealed(piece_body(sent), session) {
      succeeds and result == :piece(sent.header, sent.label, sent.bytes)
    }
  }

  if bytes.size < checksum_size { fail Damaged {} }
  body = bytes[..bytes.size - checksum_size]
  if bytes.le32(body.size) != crc.crc32c(session, body) { fail Damaged {} }
  read_packet(body) catch cursor.Error(_) { fail Damaged {} }
}

fn read_packet(body: [u8]) -> Packet {
  claim every status: Status {
    if body == status_body(status) { succeeds and result == :status(status) }
  }

  claim every sent: Piece {
    if sent.is_possible() and body == piece_body(sent) {
      succeeds and result == :piece(sent.header, sent.label, sent.bytes)
    }
  }

  var input = cursor.new(body)
  tag = input.u8()
  has_flag = tag & flag != 0
  match tag & ~flag {
    wire.sound_tag | wire.picture_tag => {
      (header, label) = read_piece(edit input, tag & ~flag == sound_tag, has_flag)
      if not label.has_piece(header.index, input.rest.size) { fail Damaged {} }
      :piece(header, label, input.rest)
    }
    wire.status_tag => :status(read_status(edit input, has_flag))
    wire.report_tag => :report(read_report(edit input, has_flag))
    else => fail Damaged {}
  }
}

fn read_piece(edit input: Cursor, is_sound: Bool, is_due_at: Bool) -> (Header, Label) {
  claim every sent: Piece {
    has_tag =
      is_sound == (sent.label.content is :sound(_)) and is_due_at == (sent.header.due is :at(_))
    if sent.is_possible()
        and has_tag
        and old input.rest == piece_fields(sent.header, sent.label) + sent.bytes {
      succeeds and result == (sent.header, sent.label) and input.rest == sent.bytes
    }
  }

  packet_number = read_serial(edit input)
  oldest_awaited = read_earlier(edit input, packet_number)
  sent_at = read_time(edit input)
  time = read_time(edit input)
  due: Due = if is_due_at { :at(time) } else { :within(time) }
  number = read_serial(edit input)
  floor = read_earlier(edit input, number)
  size = read_count(edit input)
  piece_count = read_count(edit input)
  index = read_count(edit input)
  if piece_count > max(size, 1) { fail Damaged {} }
  content: Content = if is_sound { :sound(read_stretch(edit input)) } else { :picture }
  needs = read_needs(edit input, number)
  header = Header { packet_number, oldest_awaited, sent_at, floor, due, index }
  (header, Label { number, content, size, piece_count, needs })
}

fn read_needs(edit input: Cursor, number: Serial) -> List<Serial> {
  claim every sent: List<Serial> {
    if are_earlier(sent, number) and (old input.rest).starts_with(needs_bytes(sent, number)) {
      succeeds and result == sent and old input.rest == needs_bytes(sent, number) + input.rest
    }
  }

  count = read_count(edit input)
  var needs = List<Serial>()
  for i in 0..count {
    invariant every sent: List<Serial> {
      if are_earlier(sent, number) and (old input.rest).starts_with(needs_bytes(sent, number)) {
        count == sent.size
          and needs == sent[..i]
          and old input.rest == number_bytes(count) + distances(sent[..i], number) + input.rest
      }
    }

    need = read_earlier(edit input, number)
    if need == number { fail Damaged {} }
    needs.push(need)
  }

  needs
}

fn read_status(edit input: Cursor, has_ended: Bool) -> Status {
  claim every status: Status {
    if old input.rest == status_fields(status) and has_ended == status.has_ended {
      succeeds and result == status
    }
  }

  sent_at = read_time(edit input)
  sound_floor = read_serial(edit input)
  picture_floor = read_serial(edit input)
  sound_settled_until = read_time(edit input)
  sound_sent_until = read_time(edit input)
  if not input.is_at_end() { fail Damaged {} }
  Status { sent_at, sound_floor, picture_floor, sound_settled_until, sound_sent_until, has_ended }
}

fn read_report(edit input: Cursor, has_ended: Bool) -> Report {
  joined_at = read_time(edit input)
  author = ReceiverId { joined_at, clock_reading: read_time(edit input) }
  sent_at = read_time(edit input)
  arrived_at = read_time(edit input)
  held_for = read_time(edit input)
  var runs = List<Run>()
  while not input.is_at_end() {
    decreases input.rest.size

    last = if runs.last() is some(newer) {
      read_earlier(edit input, newer.first)
    } else {
      read_serial(edit input)
    }

    runs.push(Run { first: read_earlier(edit input, last), last })
  }

  Report { author, echo: Echo { sent_at, arrived_at, held_for }, runs, has_ended }
}

fn read_stretch(edit input: Cursor) -> Stretch {
  claim every stretch: Stretch {
    if (old input.rest).starts_with(stretch_bytes(stretch)) {
      succeeds and result == stretch and old input.rest == stretch_bytes(stretch) + input.rest
    }
  }

  from = read_time(edit input)
  end = from + read_time(edit input)
  if from < 0s or end <= from { fail Damaged {} }
  Stretch { start: from, end }
}

fn read_serial(edit input: Cursor) -> Serial {
  claim every number: Serial {
    if (old input.rest).starts_with(number_bytes(number)) {
      succeeds and result == number and old input.rest == number_bytes(number) + input.rest
    }
  }

  Serial.of(input.varint_size()) else fail Damaged {}
}

fn read_earlier(edit input: Cursor, later: Serial) -> Serial {
  claim every earlier: Serial {
    if earlier <= later and (old input.rest).starts_with(number_bytes(later - earlier)) {
      succeeds
        and result == earlier
        and old input.rest == number_bytes(later - earlier) + input.rest
    }
  }

  Serial.of(later - input.varint_size()) else fail Damaged {}
}

fn read_count(edit input: Cursor) -> ByteCount {
  claim every count: ByteCount {
    if (old input.rest).starts_with(number_bytes(count)) {
      succeeds and result == count and old input.rest == number_bytes(count) + input.rest
    }
  }

  ByteCount.of(input.varint_size()) else fail Damaged {}
}

fn read_time(edit input: Cursor) -> Duration {
  claim every time: Duration {
    if (old input.rest).starts_with(time_bytes(time)) {
      succeeds and result == time and old input.rest == time_bytes(time) + input.rest
    }
  }

  Duration.checked_from_micros(input.zigzag_varint()) else fail Damaged {}
}
