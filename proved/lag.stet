// Proves that a lagging database is left alone, in whatever order its readings arrive.
//
// The director's other methods are left out, since they claim not to touch the readings.

part of proved

pub type Monitor {
  director: Director,
  // The readings with a lag within `max_lag`, apart from any that the clock has shown to be
  // misdated.
  healthy: List<Health> = [],
  // When each higher lag was measured, at the latest.
  lagged_at: List<Time> = [],
}
  claim every at in @lagged_at { at <= @director.pacer.readings_from }
  claim if @director.pacer.health is some(reading) {
    reading.replica_lag > @director.pacer.pacing.max_lag or @healthy.has(reading)
  }

pub fn Monitor.new(start: Position, pacing: Pacing, limits: FreezeLimits) -> Monitor {
  Monitor { director: Director.new(start, pacing, limits) }
}

pub fn Monitor.report(edit self, reading: Health) {
  if reading.replica_lag > @director.pacer.pacing.max_lag {
    @lagged_at.push(reading.measured_at)
  } else {
    @healthy.push(reading)
  }

  @director.report_health(reading)
}

pub fn Monitor.next_order(edit self, now: Time) -> Order {
  // Any job or freeze rests on a recent healthy reading, with no lag measured after it.
  claim if old @director.phase() is :live and result is not :wait(_) {
    any reading in @healthy {
      0s <= now - reading.measured_at <= @director.pacer.pacing.max_health_age
        and every at in @lagged_at { at <= reading.measured_at }
    }
  }

  // Whatever its date says, a reading that has been reported was measured by now.
  @healthy.retain(reading => reading.measured_at <= now)
  @lagged_at = @lagged_at.map(at => min(at, now))
  @director.next_order(now)
}
