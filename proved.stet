// Proves rules about whole migrations. Each part pairs a real director with a model of what the
// tool and its database have done, and claims that some harm never comes of any sequence of calls.

part proved/lag, proved/tables

import ./cutover {
  Batch, Coverage, Director, FreezeId, FreezeLimits, Health, JobId, Key, Order, Pacing, Position,
  Time,
}
