// The sender's two stores. Each track has its own, so pictures can't crowd out sound.
import ./flights { Flight }
import ./media { Limits, Track }
import ./outbox { Outbox }
import ./pieces { Fate }

pub data Stores { sound: Outbox, pictures: Outbox }

pub fn Stores.new(limits: Limits) -> Stores {
  Stores { sound: Outbox.new(:sound, limits), pictures: Outbox.new(:picture, limits) }
}

pub fn Stores.of(self, track: Track) -> edit Outbox {
  if track is :sound { @sound } else { @pictures }
}

pub fn Stores.are_empty(self) -> Bool { @sound.frames.is_empty() and @pictures.frames.is_empty() }

// Records what became of the piece that a packet carried.
pub fn Stores.record(edit self, flight: Flight, fate: Fate) {
  @of(flight.track).record(flight.frame, flight.index, fate)
}
