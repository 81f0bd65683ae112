// The words that the sender, the receiver and their callers share.

// Part of the hearing, in time since it began. It includes its start and not its end.
pub data Stretch { start: Duration, end: Duration } where 0s <= start and start < end

Stretch is Shown {
  fn text(self) -> Text { "{@start} to {@end}" }
}
