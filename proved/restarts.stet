// Proves what comes of resuming from a checkpoint's bytes, in terms of the director that took it.

part of proved

// What the tool gives a resumed director, besides the checkpoint.
pub data Restart {
  name: Text,
  pacing: Pacing,
  limits: FreezeLimits,
  now: Time,
  tables: OpenTables,
  log: LogSpan,
}

spec fn Restart.refusal(self, saved: Director, saved_name: Str) -> ResumeRefusal? {
  are_tables_wrong = if @tables.is_new_open {
    @tables.is_old_open or saved.phase() is not :switching(_) | :canceling(_, _) | :switched(_)
  } else {
    saved.phase() is :switched(_)
  }

  if @name != saved_name { return :another_migration }
  if are_tables_wrong { return :wrong_tables }
  if saved.applied() < @log.first or saved.applied() > @log.last { return :log_gone }
  none
}

pub fn Restart.resume(self, saved: Director, saved_name: Str) -> Director fails ResumeRefusal {
  claim match @refusal(saved, saved_name) {
    none => succeeds
    some(:another_migration) => fails :another_migration
    some(:wrong_tables) => fails :wrong_tables
    some(_) => fails :log_gone
  }

  // Only a copy that hasn't been compared is lost.
  claim if succeeds {
    every key: Key {
      state = saved.copier.ranges.state_of(key)
      result.copier.ranges.state_of(key) == if state == :copied { :uncopied } else { state }
    }
  }

  claim if succeeds {
    result.copier.tries == saved.copier.tries and every key: Key {
      result.copier.differed.has(key) == saved.copier.differed.has(key)
        and result.copier.differed_again.has(key) == saved.copier.differed_again.has(key)
    }
  }

  claim if succeeds {
    result.copier.open is none and result.copier.last_id == saved.copier.last_id
  }

  claim if succeeds {
    result.limits == @limits and identical(result.pacer, Pacer.new(@pacing))
  }

  claim if succeeds {
    result.applied() == saved.applied()
      and result.log.reported == saved.applied()
      and result.log.resumed_at >= @log.last
      and result.log.last_change
        == if @tables.is_new_open {
          saved.log.last_change
        } else {
          min(saved.log.last_change, @log.last)
        }
  }

  // A freeze is never carried on.
  claim if succeeds {
    if @tables.is_new_open {
      saved.phase() is :switching(frozen_at) | :canceling(frozen_at, _) | :switched(frozen_at)
        and result.phase() == :switched(frozen_at)
    } else if @tables.is_old_open {
      result.phase() is :live
        and result.handover.reopened_at == if saved.freezes() > 0 { @now } else { none }
    } else {
      result.phase() == :reopening(:restarted) and result.handover.owes_reopening
    }
  }

  spec takes_next_id = saved.phase() is :live and not @tables.is_old_open
  claim if succeeds {
    result.freezes() == saved.freezes() + if takes_next_id { 1 } else { 0 }
  }

  Director.resume(saved.checkpoint(saved_name), @name, @pacing, @limits, @now, @tables, @log)
}
