// Lets a frame through only after all the frames that it needs, and remembers the recent ones in
// constant space.
import ./media { FrameCount, Serial }

must not panic

const vacant = -1

pub type Gate {
  // A frame's number is kept at that number modulo the size, until a later frame takes its place.
  recent: List<Int>,
  pub readonly admitted: ProofOnly<List<Int>> = proof_only([]),
} where recent.size > 0
  claim every number in @recent { number == vacant or @admitted.has(number) }

// A frame's needs reach up to `max_frames` back, and as many later frames can pass while it waits.
pub fn Gate.new(max_frames: FrameCount) -> Gate {
  claim result.admitted == []

  Gate { recent: List.filled(2 * max_frames, vacant) }
}

pub fn Gate.remembers(self, number: Serial) -> Bool { @recent[number % @recent.size] == number }

pub fn Gate.admit(edit self, number: Serial, needs: [Serial]) -> Bool {
  claim result == needs.all(need => (old self).remembers(need))
  claim @admitted == if result { old @admitted + [number] } else { old @admitted }
  claim if result { @remembers(number) }

  // However the numbers collide, no frame passes on the strength of one that never did.
  claim if result {
    every need in needs { (old @admitted).has(need) }
  }

  if not needs.all(need => @remembers(need)) { return false }
  @recent[number % @recent.size] = number
  @admitted = proof_only(@admitted + [number])
  true
}
