// Packets with good checksums and any contents, as a faulty peer might send.
import crc
import mediarepair { Content, Frame, Limits, Options, Receiver, Sender }
import ../core/wire { Due, Echo, Header, Label, ReceiverId, Report, Run, Status }
import ./frames { sender_clock, word }

const start = sender_clock(0s)

type Few = Int where 0 <= it <= 5

data Forged { content: Content, due: Due, floor: Few, ahead: Few, size: Few, index: Few, need: Few }
type ToReceiver = piece(Forged) | status(Status) | noise(List<u8>)

fn forge(message: ToReceiver, packet_number: Size) -> List<u8> {
  var out = List<u8>()
  match message {
    :piece(forged) => {
      number = forged.floor + forged.ahead
      label = Label {
        number,
        content: forged.content,
        size: forged.size * 7,
        piece_count: max(forged.size, 1),
        needs: if forged.need < number { [forged.need] } else { [] },
      }

      header = Header {
        packet_number,
        oldest_awaited: 0,
        sent_at: 0s,
        floor: forged.floor,
        due: forged.due,
        index: forged.index % label.piece_count,
      }

      wire.put_piece(edit out, 1, header, label, List.filled(min(label.size, 7), u8(0)))
    }
    :status(status) => wire.put_status(edit out, 1, status)
    :noise(bytes) => {
      out.extend(bytes)
      out.put_le32(crc.crc32c(1, bytes))
    }
  }

  out
}

test "a receiver stays in its limits, and delivers needs first" (messages: List<ToReceiver>) {
  limits = Limits { max_frames: 4, max_sound_bytes: 60, max_picture_bytes: 60 }
  var receiver = Receiver.new(1, start, limits), delivered = List<mediarepair.FrameId>()
  for i, message in messages {
    now = start + i * 5ms
    for delivery in receiver.receive(forge(message, i), now) catch _ { [] } {
      (id, frame) = match delivery {
        :play(id, frame) | :decode_only(id, frame) => (id, frame)
      }

      expect not delivered.has(id) and frame.needs.all(need => delivered.has(need))
      delivered.push(id)
    }

    _ = receiver.next_packet(now)
    expect 0 <= receiver.stored_bytes() <= 120
  }

  _ = receiver.close()
}

data Answer {
  joined_at: Few,
  sent_at: Few,
  arrived_at: Duration,
  held_for: Duration,
  first: u8,
  more: Few,
}

test "a sender outlasts any reports" (answers: List<Answer>, deadline: MonotonicTime) {
  options = Options { fitting: each(false, true), sound_copy_delay: each(none, 0s, 70ms) }
  var sender = Sender.new(1, 1_000_000, start, options)
  var packet = List<u8>()
  for i, Answer { joined_at, sent_at, arrived_at, held_for, first, more } in answers {
    now = start + i * 50ms
    _ = sender.send(Frame { ..word(i * 20ms, size: 2000), deadline })
    while sender.next_packet(now) is not none {}
    expect sender.wake_at() is some(time) and time > now

    echo = Echo { sent_at: now - start - sent_at * 10ms, arrived_at, held_for }
    author = ReceiverId { joined_at: joined_at * 10ms, clock_reading: 0s }
    runs: List<Run> = [Run { first, last: Int(first) + more }]
    wire.put_report(edit packet, 1, Report { author, echo, runs, has_ended: true }, 1200)
    sender.receive(packet, now) catch :inconsistent {}
    expect sender.estimated_rate() <= 1_000_000
      and sender.picture_allowance(now, deadline) < 8 << 20
  }
}
