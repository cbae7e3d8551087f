// Guesses how an arrangement will be staged, quickly enough for every try of the search. It takes
// all the targets' sections to rise together, and takes no other case to have read them.
import ../model/plan { max_halts }
import ./catalog { Catalog, Choice }

// `jumps` adds up how far steep stages go beyond the preferred rise, in whole targets.
pub data Estimate { stages: Int, jumps: F64 }

// Bending is in N·m, and in the goal's sense.
data Gauge { standing: F64 = 0.0, level: F64 = 0.0 }

pub fn estimate(catalog: Catalog, choices: [Choice]) -> Estimate {
  wanted = F64(catalog.site.project.stage_rise) / 100.0
  var gauges = List.filled(catalog.goals.size, Gauge {})
  var found = Estimate { stages: min(choices.size, 1), jumps: 0.0 }
  for choice in choices {
    berth = catalog.routes[choice.route].berths[choice.berth]

    // The most that this truck raises a section, without and with a reading before it starts.
    var rise = 0.0, after_reading = 0.0
    for index, goal in catalog.goals {
      (gauge, size) = (gauges[index], goal.bending.abs())
      top = gauge.standing + berth.peak(goal)
      rise = max(rise, (top - gauge.level) / size)
      after_reading = max(after_reading, (top - max(gauge.level, gauge.standing)) / size)
    }

    if halts_for(after_reading, wanted) < halts_for(rise, wanted) {
      for edit gauge in gauges { gauge.level = max(gauge.level, gauge.standing) }

      found.stages += 1
      rise = after_reading
    }

    halts = min(halts_for(rise, wanted), max_halts)
    found.stages += halts
    found.jumps += max(0.0, rise - F64(halts + 1) * wanted) + leaps(catalog, choice, gauges, wanted)
    found.jumps += berth.jumps
    for index, goal in catalog.goals {
      edit gauge = gauges[index]
      if halts > 0 {
        to_go = max(0.0, gauge.standing + berth.peak(goal) - gauge.level)
        gauge.level += to_go * F64(halts) * wanted / rise
      }

      parked = berth.parked[goal.check]
      gauge.standing += if goal.bending > 0.0 { parked } else { -parked }
    }
  }

  found
}

// The margin is for a rise of exactly what's wanted, after a float's rounding.
fn halts_for(rise: F64, wanted: F64) -> Int {
  (rise / wanted - 1e-9).floor().to_int_clamped(0, max_halts + 1)
}

// How far a truck goes beyond the rise that's wanted as it crosses areas where it can't halt.
fn leaps(catalog: Catalog, choice: Choice, gauges: [Gauge], wanted: F64) -> F64 {
  way = catalog.routes[choice.route]
  var total = 0.0
  for leap in way.leaps {
    if leap.lane != choice.footprint.lane or leap.after > choice.berth { continue }
    for index, goal in catalog.goals {
      gauge = gauges[index]
      before = gauge.standing + (leap.before.map(berth => way.berths[berth].peak(goal)) else 0.0)
      after = gauge.standing + way.berths[leap.after].peak(goal)
      total += max(0.0, (after - max(before, gauge.level)) / goal.bending.abs() - wanted)
    }
  }

  total
}
