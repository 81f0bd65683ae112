// What has become of each piece of one frame.
import ./media { ByteCount }

// A piece that's `past_copy` is in flight too, but its copy has gone or was too late to go. One
// that's `written_off` seems lost, and won't be resent.
type Piece = unsent | in_flight | past_copy | lost | resent | written_off | arrived

// What became of a packet.
pub type Fate = arrived | lost

pub type Pieces {
  states: List<Piece>,
  // How many are in these states. The unsent ones are the last.
  pub readonly unsent: Int,
  pub readonly lost: Int = 0,
  pub readonly resent: Int = 0,
  pub readonly written_off: Int = 0,
  arrived: Int = 0,
  // No piece before this one is lost, so repairing a large frame doesn't search it over and over.
  search_from: Int = 0,
}
  claim @lost == @states.count(state => state is :lost)
  claim @written_off == @states.count(state => state is :written_off)
  claim @arrived == @states.count(state => state is :arrived)
  claim 0 <= @unsent <= @states.size
  claim every i in @states.size - @unsent..@states.size { @states[i] is :unsent }
  claim every method { @states.size == old @states.size and @unsent <= old @unsent }

pub fn Pieces.new(count: ByteCount) -> Pieces {
  Pieces { states: List.filled(count, Piece.unsent), unsent: count }
}

// Whether each piece has arrived or been written off, so that none will be sent again.
pub fn Pieces.are_accounted_for(self) -> Bool { @arrived + @written_off == @states.size }

pub spec fn Pieces.count(self) -> Int { @states.size }

// Whether this piece has never been sent.
pub spec fn Pieces.is_unsent(self, index: Int) -> Bool {
  @states.size - @unsent <= index < @states.size
}

pub spec fn Pieces.is_lost(self, index: Int) -> Bool { @states.get(index) is some(:lost) }

// Whether this piece has been sent, and some piece has neither arrived nor been written off.
pub spec fn Pieces.is_awaited(self, index: Int) -> Bool {
  0 <= index < @states.size - @unsent and not @are_accounted_for()
}

// Moves a piece that has been sent to another state, and keeps the counts.
fn Pieces.change(edit self, index: Int, state: Piece) {
  require @states[index] is not :unsent

  before = replace(edit @states[index], state)
  @lost += Int(state is :lost) - Int(before is :lost)
  @resent += Int(state is :resent) - Int(before is :resent)
  @written_off += Int(state is :written_off) - Int(before is :written_off)
  @arrived += Int(state is :arrived) - Int(before is :arrived)
  if state is :lost { @search_from = min(@search_from, index) }
}

fn Pieces.seek_lost(edit self) -> Int {
  while @states[@search_from] is not :lost { @search_from += 1 }
  @search_from
}

// Returns the index of a piece, which is now in flight.
pub fn Pieces.take_unsent(edit self) -> Int {
  require @unsent > 0
  claim (old self).is_unsent(result) and @is_awaited(result)

  index = @states.size - @unsent
  @states[index] = :in_flight
  @unsent -= 1
  index
}

pub fn Pieces.take_lost(edit self) -> Int {
  require @lost > 0
  claim @lost == old @lost - 1 and (old self).is_lost(result) and @is_awaited(result)

  index = @seek_lost()
  @change(index, :resent)
  index
}

// Whether this piece has been sent just once, nothing is known of it, and its copy hasn't had its
// turn.
pub fn Pieces.is_uncopied(self, index: Int) -> Bool { @states.get(index) is some(:in_flight) }

// How many pieces are uncopied, or will be once they're sent.
pub fn Pieces.copies_to_come(self) -> Size { @states.count(state => state is :unsent | :in_flight) }

pub fn Pieces.take_copy(edit self, index: Int) {
  require @is_uncopied(index)
  claim @is_awaited(index) and not @is_uncopied(index)
  claim @lost == old @lost and @unsent == old @unsent

  @change(index, :past_copy)
}

// Records what became of one sending of a piece. One that was thought lost may arrive after all,
// and a loss changes nothing if another sending has arrived.
pub fn Pieces.record(edit self, index: Int, fate: Fate) {
  is_on_its_way = @states[index] is :in_flight | :past_copy | :resent
  match fate {
    :arrived => @change(index, :arrived)
    :lost => if is_on_its_way { @change(index, :lost) }
  }
}

pub fn Pieces.write_off_lost(edit self) {
  claim @lost == 0 and @unsent == old @unsent

  while @lost > 0 {
    decreases @lost

    index = @seek_lost()
    @change(index, :written_off)
  }
}

// Counts the pieces that had arrived as lost.
pub fn Pieces.lose_arrived(edit self) {
  for index in 0..@states.size {
    if @states[index] is :arrived { @change(index, :lost) }
  }
}
