// Counts the tries that each key has wasted, until it's verified.

must only panic explicitly

import ./ranges { Key }

pub type TryCount = Int where it >= 1

// Why a key wasted a try.
pub type Cause =
  // It was written during its copy or its comparison, whether or not it also differed.
  | raced
  // It differed between the tables with no write to explain it.
  | differed
  // It was the `first` of a job that failed. The bad row may be any of that job's.
  | failed

// How many tries a key has wasted, and the cause of the latest.
pub data StuckKey { key: Key, tries: TryCount, cause: Cause }
