// The rules for one repair: whether it's made, and which of two goes first.
import ./media { Track }

must not panic

// How many resent packets one rescued picture is worth.
pub type Price = u16

// What a repair would rescue: the damaged frame and those that depend on it, as far as their
// deadlines are no earlier than its predicted arrival.
pub data Rescue {
  // Pictures count 1 each, and sound counts its microseconds.
  worth: Int = 0,
  first_deadline: Duration? = none,
  // Whether the newest frame depends on the repair, so that the ones to come are likely to.
  holds_newest: Bool = false,
} where worth >= 0

// The cost is the number of packets to resend.
pub data Repair { cost: u32, rescue: Rescue }

pub type Verdict = resend | too_late | too_costly

pub fn judge(track: Track, repair: Repair, price: Price) -> Verdict {
  claim (result is :too_late) == (repair.rescue.worth == 0)
  claim (result is :too_costly)
    == (track is :picture
      and repair.rescue.worth > 0
      and not repair.rescue.holds_newest
      and repair.cost > price * repair.rescue.worth)

  // A word that can still be saved is never given up to save bytes.
  claim if track is :sound and repair.rescue.worth > 0 { result is :resend }

  rescue = repair.rescue
  if rescue.worth == 0 { return :too_late }

  // To give up the newest picture's chain would cost a fresh picture, so it's compared with that.
  if track is :sound or rescue.holds_newest { return :resend }
  if i128(repair.cost) <= i128(price) * i128(rescue.worth) { :resend } else { :too_costly }
}

// The repair that rescues more for each packet goes first, and of two equals, the more urgent.
pub fn Repair.outranks(self, other: Repair) -> Bool {
  claim if @cost == other.cost > 0 and @rescue.worth != other.rescue.worth {
    result == (@rescue.worth > other.rescue.worth)
  }

  mine = i128(@rescue.worth) * i128(other.cost)
  theirs = i128(other.rescue.worth) * i128(@cost)
  if mine != theirs { return mine > theirs }
  @rescue.first_deadline is some(a) and other.rescue.first_deadline is some(b) and a < b
}
