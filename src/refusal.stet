import ./change_log { Position }
import ./ranges { Key }

// Why a report was turned down. A refused report changes nothing.
pub type Refusal =
  // A batch has to start at this position, where the last one ended.
  | batch_must_follow(Position)
  // A batch ends before it starts, or holds a change from outside its own positions.
  | malformed_batch
  // Changes can't be applied beyond this position, since no later ones have been reported.
  | reported_only_to(Position)
  // No job of that id and kind is open. It may have been reported already.
  | no_such_job
  // This key is outside what the job covered.
  | key_outside_job(Key)
  // The old table has to be read at this position or later. The job stays open.
  | snapshot_before(Position)
  // The comparison's snapshot is ahead of the applied changes, which end here. The job stays open.
  | applied_only_to(Position)
  // No such order is waiting to be confirmed. It may have been replaced, or confirmed already.
  | no_such_order

Refusal is Shown {
  fn text(self) -> Text {
    match self {
      :batch_must_follow(position) => "the next batch has to follow position {position}"
      :malformed_batch => "the batch's positions contradict each other"
      :reported_only_to(position) => "changes have only been reported up to position {position}"
      :no_such_job => "no such job is open"
      :key_outside_job(key) => "key {key} is outside the job"
      :snapshot_before(position) => "the job read the old table from before position {position}"
      :applied_only_to(position) => "changes have only been applied up to position {position}"
      :no_such_order => "no such order is waiting to be confirmed"
    }
  }
}
