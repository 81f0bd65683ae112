// A frame that's being put together from its pieces.
import ./media { ByteCount }
import ./wire { Label, pieces_cover }

pub type Assembly {
  pub readonly label: Label,
  pub readonly deadline: MonotonicTime,
  bytes: List<u8>,
  has_piece: List<Bool>,
  pub readonly pieces_left: Int,
}
  claim @bytes.size == @label.size and @has_piece.size == @label.piece_count
  claim @pieces_left == @has_piece.count(has => not has)

pub fn Assembly.new(take label: Label, deadline: MonotonicTime) -> Assembly {
  require label.piece_count > 0
  claim result.label == label
  claim every original: List<u8> {
    if original.size == label.size { result.is_part_of(original) }
  }

  bytes = List.filled(label.size, u8(0))
  pieces_left = label.piece_count
  has_piece = List.filled(pieces_left, false)
  prove every at in 0..label.size {
    any index in 0..label.piece_count { label.start_of(index) <= at < label.start_of(index + 1) }
  } by {
    pieces_cover(label, label.piece_count, at)
  }

  Assembly { label, deadline, bytes, has_piece, pieces_left }
}

// Stores a piece, unless it's a repeat.
pub fn Assembly.add(edit self, index: ByteCount, piece: [u8], deadline: MonotonicTime) {
  require @label.has_piece(index, piece.size)
  claim every original: List<u8> {
    is_right = every i, byte in piece { original.get(@label.start_of(index) + i) == byte }
    if (old self).is_part_of(original) and is_right { @is_part_of(original) }
  }

  if @has_piece[index] { return }
  start = @label.piece_start(index)
  @bytes[start..start + piece.size].copy_from(piece)
  @has_piece[index] = true
  @pieces_left -= 1

  // The sender's idea of this end's clock improves as it goes.
  @deadline = deadline
}

pub fn Assembly.into_bytes(take self) -> List<u8> {
  require @pieces_left == 0
  claim every original: List<u8> {
    if (old self).is_part_of(original) { result == original }
  }

  take @bytes
}

// Whether each byte is the original's, or else is in a piece that's still to come.
pub spec fn Assembly.is_part_of(self, original: [u8]) -> Bool {
  @bytes.size == original.size and every at, byte in @bytes {
    byte == original[at] or any index, has in @has_piece {
      not has and @label.start_of(index) <= at < @label.start_of(index + 1)
    }
  }
}
