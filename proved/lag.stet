// Proves that a lagging database is left alone, in whatever order its readings arrive.
//
// The director's other methods are left out, since they claim not to touch the readings.

part of proved

pub type Monitor {
  director: Director,
  // Every reading that was reported with a lag within `max_lag`.
  healthy: List<Health> = [],
  // The other readings, apart from any that turned out to be dated in the future.
  lagging: List<Health> = [],
}
  claim every reading in @lagging { reading.measured_at <= @director.pacer.readings_from }
  claim if @director.pacer.health is some(reading) {
    reading.replica_lag > @director.pacer.pacing.max_lag or @healthy.has(reading)
  }

pub fn Monitor.new(start: Position, pacing: Pacing, limits: FreezeLimits) -> Monitor {
  Monitor { director: Director.new(start, pacing, limits) }
}

pub fn Monitor.report(edit self, reading: Health) {
  if reading.replica_lag > @director.pacer.pacing.max_lag {
    @lagging.push(reading)
  } else {
    @healthy.push(reading)
  }

  @director.report_health(reading)
}

pub fn Monitor.next_order(edit self, now: Time) -> Order {
  // Any job or freeze rests on a recent healthy reading, with no lag measured after it.
  claim if old @director.phase() is :live and result is not :wait(_) {
    any reading in @healthy {
      (now - reading.measured_at).abs() <= @director.pacer.pacing.max_health_age
        and every other in @lagging { other.measured_at <= reading.measured_at }
    }
  }

  @lagging.retain(reading => reading.measured_at <= now)
  @director.next_order(now)
}
