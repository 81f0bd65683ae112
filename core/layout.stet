// The bytes of a piece and a status, for the proof that each reads back. None of this is built.
part of wire

spec fn number_bytes(number: Int) -> [u8] { leb128.encoding(max(number, 0)) }

spec fn time_bytes(time: Duration) -> [u8] { number_bytes(Int(leb128.zigzag(time.micros()))) }

spec fn sealed(body: [u8], session: u32) -> [u8] {
  sum = crc.crc32c_of(session, body)
  body + [u8.wrap(sum), u8.wrap(sum >> 8), u8.wrap(sum >> 16), u8.wrap(sum >> 24)]
}

spec fn status_fields(status: Status) -> [u8] {
  time_bytes(status.sent_at)
    + number_bytes(status.sound_floor)
    + number_bytes(status.picture_floor)
    + time_bytes(status.sound_settled_until)
    + time_bytes(status.sound_sent_until)
}

spec fn status_body(status: Status) -> [u8] {
  [if status.has_ended { u8(0x31) } else { u8(0x30) }] + status_fields(status)
}
