// Proves that a lagging database is left alone, in whatever order its readings arrive.
//
// The director's other methods are left out, since they claim not to touch the readings.

part of proved

pub type Monitor {
  director: Director,
  // The readings with a lag within `max_lag`, apart from any that the clock has shown to be
  // misdated.
  healthy: List<Health> = [],
  // When each higher lag was measured, at the latest.
  lagged_at: List<Time> = [],
  // Every reading, apart from any that the clock has shown to be misdated, or has gone back to.
  readings: List<Health> = [],
  asked_at: Time = 0s,
}
  // No reading is hidden by a better one with the same date.
  claim if @director.pacer.health is some(counted) {
    every reading in @readings {
      if reading.measured_at == counted.measured_at { is_as_bad(counted, reading) }
    }
  }
  claim every at in @lagged_at { at <= @director.pacer.readings_from }
  claim if @director.pacer.health is some(reading) {
    reading.replica_lag > @director.pacer.pacing.max_lag
      or any healthy in @healthy { healthy.measured_at == reading.measured_at }
  }
  // This is why. A reading is remembered for as long as its date can come to count.
  claim every reading in @readings {
    reading.measured_at < min(@director.pacer.readings_from, @asked_at)
      or (@director.pacer.worst_by_date.get(reading.measured_at) is some(worst)
        and is_as_bad(worst, reading))
  }

spec fn is_as_bad(counted: Health, reading: Health) -> Bool {
  counted.replica_lag >= reading.replica_lag and counted.log_end >= reading.log_end
}

pub fn Monitor.new(start: Position, pacing: Pacing, limits: FreezeLimits) -> Monitor {
  Monitor { director: Director.new(start, pacing, limits) }
}

pub fn Monitor.resume(saved: Director, restart: Restart) -> Monitor {
  Monitor { director: restart.resume(saved, restart.name) }
}

pub fn Monitor.report(edit self, reading: Health) {
  if reading.replica_lag > @director.pacer.pacing.max_lag {
    @lagged_at.push(reading.measured_at)
  } else {
    @healthy.push(reading)
  }

  @readings.push(reading)
  @director.report_health(reading)
}

pub fn Monitor.next_order(edit self, now: Time) -> Order {
  // Any job or freeze rests on a recent healthy reading, with no lag measured after it.
  claim if old @director.phase() is :live and result is not :wait(_) {
    any reading in @healthy {
      0s <= now - reading.measured_at <= @director.pacer.pacing.max_health_age
        and every at in @lagged_at { at <= reading.measured_at }
    }
  }

  // Whatever its date says, a reading that has been reported was measured by now.
  @healthy.retain(reading => reading.measured_at <= now)
  @lagged_at = @lagged_at.map(at => min(at, now))
  @readings.retain(
    reading => reading.measured_at < now or (reading.measured_at == now and now >= @asked_at)
  )
  @asked_at = now
  @director.next_order(now)
}

// Two readings with one date leave the director the same whichever comes first, so all of its later
// orders are the same too. Any order of more readings can be reached by such swaps. `==` ignores
// the order of `worst_by_date`, which no order depends on.
pub fn ties_commute(director: Director, a: Health, b: Health) -> ProofOnly<Bool> {
  proved require a.measured_at == b.measured_at
  claim result

  var one = copy director, other = copy director
  one.report_health(a)
  one.report_health(b)
  other.report_health(b)
  other.report_health(a)
  proof_only(one == other)
}
