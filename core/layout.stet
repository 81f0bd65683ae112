// The bytes of a piece and a status, for the proof that each reads back. None of this is built.
part of wire

spec fn number_bytes(number: Int) -> [u8] { leb128.encoding(max(number, 0)) }

spec fn time_bytes(time: Duration) -> [u8] { number_bytes(Int(leb128.zigzag(time.micros()))) }

spec fn sealed(body: [u8], session: u32) -> [u8] {
  sum = crc.crc32c_of(session, body)
  body + [u8.wrap(sum), u8.wrap(sum >> 8), u8.wrap(sum >> 16), u8.wrap(sum >> 24)]
}

spec fn status_fields(status: Status) -> [u8] {
  time_bytes(status.sent_at)
    + number_bytes(status.sound_floor)
    + number_bytes(status.picture_floor)
    + time_bytes(status.sound_settled_until)
    + time_bytes(status.sound_sent_until)
}

spec fn status_body(status: Status) -> [u8] {
  [if status.has_ended { u8(0x31) } else { u8(0x30) }] + status_fields(status)
}

spec fn due_time(due: Due) -> Duration {
  match due {
    :at(time) | :within(time) => time
  }
}

spec fn stretch_bytes(stretch: Stretch) -> [u8] {
  time_bytes(stretch.start) + time_bytes(stretch.end - stretch.start)
}

spec fn content_bytes(content: Content) -> [u8] {
  if content is :sound(stretch) { stretch_bytes(stretch) } else { [] }
}

spec fn distances(needs: [Serial], number: Serial) -> [u8] {
  needs.flat_map(need => number_bytes(number - need))
}

spec fn needs_bytes(needs: [Serial], number: Serial) -> [u8] {
  number_bytes(needs.size) + distances(needs, number)
}

spec fn piece_fields(header: Header, label: Label) -> [u8] {
  number_bytes(header.packet_number)
    + number_bytes(header.packet_number - header.oldest_awaited)
    + time_bytes(header.sent_at)
    + time_bytes(due_time(header.due))
    + number_bytes(label.number)
    + number_bytes(label.number - header.floor)
    + number_bytes(label.size)
    + number_bytes(label.piece_count)
    + number_bytes(header.index)
    + content_bytes(label.content)
    + needs_bytes(label.needs, label.number)
}

spec fn piece_tag(header: Header, label: Label) -> u8 {
  is_at = header.due is :at(_)
  if label.content is :picture {
    if is_at { 0x21 } else { 0x20 }
  } else if is_at {
    0x11
  } else {
    0x10
  }
}

spec data Piece { header: Header, label: Label, bytes: List<u8> }

spec fn piece_body(piece: Piece) -> [u8] {
  [piece_tag(piece.header, piece.label)] + piece_fields(piece.header, piece.label) + piece.bytes
}

spec fn Piece.is_possible(self) -> Bool {
  @header.oldest_awaited <= @header.packet_number
    and @header.floor <= @label.number
    and @label.is_possible()
    and @header.index < @label.piece_count
    and @bytes.size == @label.start_of(@header.index + 1) - @label.start_of(@header.index)
}

proof fn number_size(number: Int) {
  about number_bytes
  claim if number < 1 << 21 { number_bytes(number).size <= 3 }
  claim if number < 1 << 35 { number_bytes(number).size <= 5 }
  claim if number < 1 << 49 { number_bytes(number).size <= 7 }
  claim if number < 1 << 63 { number_bytes(number).size <= 9 }
}
