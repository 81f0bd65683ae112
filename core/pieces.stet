// What has become of each piece of one frame.
import ./media { ByteCount }

// A piece that's `past_copy` is in flight too, but its copy has gone or was too late to go. One
// that's `written_off` seems lost, and won't be resent.
type Piece = unsent | in_flight | past_copy | lost | resent | written_off | arrived

pub type Pieces {
  states: List<Piece>,
  // How many are in these states. The unsent ones are the last.
  pub readonly unsent: Int,
  pub readonly lost: Int = 0,
  pub readonly resent: Int = 0,
  pub readonly written_off: Int = 0,
  // How many have arrived or been written off.
  settled: Int = 0,
  // No piece before this one is lost, so repairing a large frame doesn't search it over and over.
  search_from: Int = 0,
}
  claim @lost == @states.count(state => state is :lost)
  claim @settled == @states.count(state => state is :arrived | :written_off)
  claim 0 <= @unsent <= @states.size
  claim every i in @states.size - @unsent..@states.size { @states[i] is :unsent }
  claim every method { @states.size == old @states.size and @unsent <= old @unsent }

pub fn Pieces.new(count: ByteCount) -> Pieces {
  Pieces { states: List.filled(count, Piece.unsent), unsent: count }
}

pub fn Pieces.are_settled(self) -> Bool { @settled == @states.size }

pub spec fn Pieces.count(self) -> Int { @states.size }

// Whether this piece has never been sent.
pub spec fn Pieces.is_unsent(self, index: Int) -> Bool {
  @states.size - @unsent <= index < @states.size
}

pub spec fn Pieces.is_lost(self, index: Int) -> Bool { @states.get(index) is some(:lost) }

// Whether this piece has been sent, and the frame isn't known to be whole.
pub spec fn Pieces.is_awaited(self, index: Int) -> Bool {
  0 <= index < @states.size - @unsent and not @are_settled()
}

// Returns the index of a piece, which is now in flight.
pub fn Pieces.take_unsent(edit self) -> Int {
  require @unsent > 0
  claim (old self).is_unsent(result) and @is_awaited(result)

  index = @states.size - @unsent
  @states[index] = :in_flight
  @unsent -= 1
  index
}

pub fn Pieces.take_lost(edit self) -> Int {
  require @lost > 0
  claim @lost == old @lost - 1 and (old self).is_lost(result) and @is_awaited(result)

  while @states[@search_from] is not :lost { @search_from += 1 }
  @states[@search_from] = :resent
  @lost -= 1
  @resent += 1
  @search_from
}

// Whether this piece has been sent just once, nothing is known of it, and its copy hasn't had its
// turn.
pub fn Pieces.is_uncopied(self, index: Int) -> Bool { @states.get(index) is some(:in_flight) }

// How many pieces are uncopied, or will be once they're sent.
pub fn Pieces.copies_to_come(self) -> Size { @states.count(state => state is :unsent | :in_flight) }

pub fn Pieces.take_copy(edit self, index: Int) {
  require @is_uncopied(index)
  claim @is_awaited(index) and not @is_uncopied(index)
  claim @lost == old @lost and @unsent == old @unsent

  @states[index] = :past_copy
}

// This changes nothing if another sending has arrived.
pub fn Pieces.mark_lost(edit self, index: Int) {
  match @states[index] {
    :unsent | :lost | :written_off | :arrived => return
    :resent => @resent -= 1
    :in_flight | :past_copy => {}
  }

  @states[index] = :lost
  @lost += 1
  @search_from = min(@search_from, index)
}

// A piece that was thought lost may arrive after all.
pub fn Pieces.mark_arrived(edit self, index: Int) {
  match @states[index] {
    :unsent => panic("only a piece that was sent is reported on")
    :arrived => return
    :written_off => {
      @written_off -= 1
      @settled -= 1
    }
    :lost => @lost -= 1
    :resent => @resent -= 1
    :in_flight | :past_copy => {}
  }

  @states[index] = :arrived
  @settled += 1
}

pub fn Pieces.write_off_lost(edit self) {
  claim @lost == 0 and @unsent == old @unsent

  while @lost > 0 {
    decreases @lost

    index = @take_lost()
    @states[index] = :written_off
    @resent -= 1
    @written_off += 1
    @settled += 1
  }
}

// Counts the pieces that had arrived as lost.
pub fn Pieces.lose_arrived(edit self) {
  for index in 0..@states.size {
    if @states[index] is not :arrived { continue }
    @states[index] = :in_flight
    @settled -= 1
    @mark_lost(index)
  }
}
