import ./change_log { Position }

// Why a report was turned down. A refused report changes nothing.
pub type Refusal =
  // A batch has to start at this position, where the last one ended.
  | batch_must_follow(Position)
  // A batch ends before it starts, or holds a change from outside its own positions.
  | malformed_batch
  // Changes can't be applied beyond this position, since no later ones have been reported.
  | reported_only_to(Position)

Refusal is Shown {
  fn text(self) -> Text {
    match self {
      :batch_must_follow(position) => "the next batch has to follow position {position}"
      :malformed_batch => "the batch's positions contradict each other"
      :reported_only_to(position) => "changes have only been reported up to position {position}"
    }
  }
}
