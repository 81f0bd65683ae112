// Compares the planner with a slow, plain version that's written from NOTES.md's words.
import ../core/link { Link }
import ../core/media { Content, Limits, Stretch, Track }
import ../core/outbox { Outbox }
import ../core/planner { Planner }

type Tiny = Int where 0 <= it <= 4

// `reach` has a bit for each of the four frames before it that it needs.
data Drawn { pieces: Tiny, lost: Tiny, deadline: Tiny, length: Tiny, reach: u8 }
type Drawing = List<Drawn> where it.size <= 12

data Plain {
  pieces: Int,
  lost: Int,
  resent: Int = 0,
  deadline: Int,
  worth: Int,
  needs: List<Int>,
  is_abandoned: Bool = false,
}

// A packet takes 1 ms to send, and 1 ms more to arrive. Deadlines are in milliseconds from now.
const piece_size = 1000
const price = 1

fn depends(frames: [Plain], later: Int, earlier: Int) -> Bool {
  max_depth 20

  later == earlier or frames[later].needs.any(need => depends(frames, need, earlier))
}

fn numbers(frames: [Plain]) -> List<Int> {
  List.filled_by(frames.size, i => i).filter(i => not frames[i].is_abandoned)
}

fn abandon(edit frames: List<Plain>, root: Int) {
  for i in numbers(frames) {
    if depends(frames, i, root) { frames[i].is_abandoned = true }
  }
}

fn damaged(frames: [Plain]) -> List<Int> { numbers(frames).filter(i => frames[i].lost > 0) }

fn missing(frame: Plain) -> Int { frame.lost + frame.resent }

fn candidates(frames: [Plain]) -> List<Int> {
  damaged(frames).filter(i => damaged(frames).all(j => j == i or not depends(frames, i, j)))
}

fn rescued(frames: [Plain], root: Int) -> List<Int> {
  numbers(frames).filter(i => depends(frames, i, root) and frames[i].deadline > frames[root].lost)
}

fn newest_needs(frames: [Plain], root: Int) -> Bool {
  not frames[frames.size - 1].is_abandoned and depends(frames, frames.size - 1, root)
}

fn is_justified(frames: [Plain], track: Track, root: Int) -> Bool {
  count = rescued(frames, root).size
  count > 0
    and (track is :sound or newest_needs(frames, root) or frames[root].lost <= price * count)
}

fn plain_repair(edit frames: List<Plain>, track: Track) -> Int? {
  if track is :picture and frames.find_last_where(frame => frame.needs.is_empty()) is some(key) {
    chain = numbers(frames).filter(i => newest_needs(frames, i) and missing(frames[i]) > 0)
    if frames[key..].all(frame => frame.pieces < chain.sum(i => missing(frames[i]))) {
      for i in chain { abandon(edit frames, i) }
    }
  }

  if track is :sound and frames.size > 0 {
    newest = frames.size - 1
    chain = damaged(frames).filter(i => i != newest and newest_needs(frames, i))
    if not chain.is_empty() and frames[newest].deadline <= chain.sum(i => frames[i].lost) {
      abandon(edit frames, newest)
    }
  }

  while candidates(frames).filter(i => not is_justified(frames, track, i)).last() is some(i) {
    abandon(edit frames, copy i)
  }

  // 60 is a multiple of every cost.
  ranked = candidates(frames).sorted_by(
    i => (
      -rescued(frames, i).sum(j => frames[j].worth) * 60 / frames[i].lost,
      rescued(frames, i).map(j => frames[j].deadline).min() else 0,
    )
  )

  best = try ranked.first()
  frames[best].lost -= 1
  frames[best].resent += 1
  best
}

test "the planner agrees with the plain version" (drawing: Drawing, track: Track) {
  var outbox = Outbox.new(track, Limits {}), frames = List<Plain>()
  for number, drawn in drawing {
    needs = [1, 2, 3, 4]
      .filter(back => back <= number and (drawn.reach >> (back - 1)) & 1 == 1)
      .map(back => number - back)
    length = drawn.length + 1
    stretch = Stretch { start: number * 1s, end: number * 1s + length * 1ms }
    content: Content = if track is :sound { :sound(stretch) } else { :picture }
    pieces = drawn.pieces + 1
    deadline = 2 * drawn.deadline

    // This size makes each packet's allowance the same, whatever its needs.
    bytes = List.filled(pieces * (piece_size - 3 * needs.size), u8(0))
    _ = outbox.add(content, bytes, deadline * 1ms, needs.map(need => media.Serial(need)))
    while outbox.first_unsent() is some(at) { _ = outbox.take_unsent(at) }
    worth = if track is :sound { length } else { 1 }
    frames.push(Plain { pieces, lost: min(drawn.lost, pieces), deadline, worth, needs })
    for index in 0..frames[number].lost { outbox.record(number, index, :lost) }
  }

  link = Link { rate: (piece_size + 88) * 1000, transit: 1ms }
  var planner = Planner.new(price)
  loop {
    expected = plain_repair(edit frames, track)
    expect planner.take_piece(edit outbox, link, 0s).map(((number, _)) => number) == expected
    for i, frame in frames { expect outbox.can_build_on(i) == not frame.is_abandoned }
    if expected is none { break }
    outbox.release()
  }
}
