const session: u32 = 7

const sample_header = Header {
  packet_number: 9,
  oldest_awaited: 7,
  sent_at: 5us,
  floor: 2,
  due: :at(50us),
  index: 1,
}

fn sample_label() -> Label {
  content: Content = :sound(Stretch { start: 10us, end: 30us })
  Label { number: 4, content, size: 5, piece_count: 2, needs: [3, 0] }
}

fn piece_bytes(header: Header, label: Label, bytes: [u8]) -> List<u8> {
  var out = List<u8>()
  put_piece(edit out, session, header, label, bytes)
  out
}

test "a piece, worked by hand" {
  packet = piece_bytes(sample_header, sample_label(), "abc")
  fields: List<u8> = [0x11, 9, 2, 10, 100, 4, 2, 5, 2, 1, 20, 40, 2, 1, 4]
  expect packet[..packet.size - 4] == concat([fields, "abc"])
  expect decode(packet, session) == :piece(sample_header, sample_label(), "abc".bytes)
}

test "a piece reads back the same" (content: Content, due: Due, sent_at: Duration, number: Serial) {
  header = Header { ..sample_header, due, sent_at, floor: number / 2 }
  label = Label { ..sample_label(), number, content, needs: [] }
  packet = piece_bytes(header, label, "abc")
  expect decode(packet, session) == :piece(header, label, "abc".bytes)
}

test "a status reads back the same" (status: Status) {
  var out = List<u8>()
  put_status(edit out, session, status)
  expect decode(out, session) == :status(status)
}

test "a report reads back with as many of its newest runs as fit" (
  author: ReceiverId,
  echo: Echo,
  has_ended: Bool,
) {
  runs = List.filled_by(200, i => Run { first: 9000 - 9 * i, last: 9003 - 9 * i })
  var out = List<u8>()
  put_report(edit out, session, Report { author, echo, runs, has_ended }, 1200)
  expect decode(out, session) == :report(Report { author, echo, runs, has_ended })
  put_report(edit out, session, Report { author, echo, runs, has_ended }, 256)
  expect 256 - max_run_size < out.size <= 256
  expect decode(out, session) is :report(cut)
    and cut.runs.size > 91
    and cut.runs == runs[..cut.runs.size]
}

test "the largest fields fit in the overhead that's allowed for them" {
  far = (1 << 59) * 1us
  header = Header {
    packet_number: 1 << 48,
    oldest_awaited: 0,
    sent_at: far * 2,
    floor: 0,
    due: :at(far * 2),
    index: 1 << 30,
  }

  label = Label {
    number: 1 << 48,
    content: :sound(Stretch { start: far, end: far * 2 }),
    size: 1 << 30,
    piece_count: 1 << 30,
    needs: List.filled(20_000, (1 << 48) - (1 << 20)),
  }

  expect piece_bytes(header, label, []).size <= max_overhead(20_000)
}

test "packets in the middle of a hearing have about the usual sizes, and less than the generous" {
  sent_at = each(1m, 1h)
  number = sent_at / 20ms
  header = Header {
    packet_number: 3 * number,
    oldest_awaited: 3 * number - 10,
    sent_at,
    floor: number - 4,
    due: :at(sent_at + 300ms),
    index: 0,
  }

  content: Content = :sound(Stretch { start: sent_at, end: sent_at + 20ms })
  label = Label { number, content, size: 80, piece_count: 1, needs: [number - 1] }
  overhead = piece_bytes(header, label, List.filled(80, u8(0))).size - 80
  expect (overhead - usual_overhead).abs() <= 5 and overhead < generous_overhead

  var status = List<u8>()
  put_status(edit status, session, Status {
    sent_at,
    sound_floor: number,
    picture_floor: number / 2,
    sound_settled_until: sent_at,
    sound_sent_until: sent_at,
    has_ended: false,
  })

  expect (status.size - usual_status_size).abs() <= 6 and status.size < generous_status_size
}

test "a packet that's cut short, has a bit flipped or is from another session is refused" {
  packet = piece_bytes(sample_header, sample_label(), "abc")
  expect decode(packet, session + 1) fails Damaged {}
  for at in 0..packet.size {
    expect decode(packet[..at], session) fails Damaged {}
    var flipped = copy packet
    flipped[at] ^= 4
    expect decode(flipped, session) fails Damaged {}
  }
}

test "a piece that can't be part of its frame is refused, even with a good checksum" {
  label = sample_label()
  impossible = [
    piece_bytes(sample_header, label, "ab"),
    piece_bytes(Header { ..sample_header, index: 2 }, label, "ab"),
    piece_bytes(sample_header, Label { ..label, piece_count: 0 }, ""),
    piece_bytes(sample_header, Label { ..label, piece_count: 6 }, "a"),
    piece_bytes(sample_header, Label { ..label, needs: [4] }, "abc"),
  ]

  for packet in impossible { expect decode(packet, session) fails Damaged {} }
}
