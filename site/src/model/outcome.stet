// How near a plan comes to a target.
import ./beam { Influence }
import ./placement { bending_under }
import ./plan { LoadCase }
import ./project { Bending, Section, Sense, Span }
import ./site { per_kilo }

// The bending that a section should reach.
pub data Target { line: Influence, sense: Sense, bending: Bending }

pub fn Target.for_section(spans: [Span], section: Section) -> Target? {
  claim (result is none) == (section.target is none)
  claim if result is some(target) {
    identical(target.line, Influence(spans, section.at.units))
      and target.line.section == section.at.units
      and target.sense == section.sense
      and section.target == some(target.bending)
  }

  Target {
    line: Influence(spans, section.at.units),
    sense: section.sense,
    bending: try section.target,
  }
}

pub data StageIndex { case: Size, stage: Size }

// `bending` is the most in the target's sense at any stage, in N·m, and `best` is the first stage
// that has it. `reached_at` is the first that has all of the target. A truck on its way only counts
// where it halts, since nobody takes readings elsewhere.
pub data Outcome { bending: Int, best: StageIndex?, reached_at: StageIndex?, percent: Int }

pub fn Outcome.is_reached(self) -> Bool { @percent >= 100 }

pub fn Target.bending_at(self, case: LoadCase, stage: Size) -> Int {
  // `outcome` and its claims both use this, so it says separately what it has to be.
  spec reading = case.readings[stage]
  spec last = case.arrivals[reading.arrival]
  claim result * @sense.sign
    == bending_under(@line, case.arrivals[..reading.arrival])
      + @line.bending(last.truck, last.end, reading.front)

  at = case.readings[stage]
  latest = case.arrivals[at.arrival]
  bending = bending_under(@line, case.arrivals[..at.arrival])
    + @line.bending(latest.truck, latest.end, at.front)
  if @sense is :sagging { bending } else { -bending }
}

pub fn Target.outcome(self, cases: [LoadCase]) -> Outcome {
  claim every case in cases {
    every stage in 0..case.readings.size { @bending_at(case, stage) <= result.bending }
  }

  claim match result.best {
    some(best) => best.case < cases.size
      and best.stage < cases[best.case].readings.size
      and result.bending == @bending_at(cases[best.case], best.stage)
    none => result.bending == 0
  }

  // The percentage is rounded down, so a near miss is never reported as 100.
  claim result.percent * @bending * 10 <= result.bending < (result.percent + 1) * @bending * 10
  claim result.is_reached() == (result.bending >= @bending * 1000)

  // The stage that's named as reaching the target has all of it, and no earlier stage does.
  claim (result.reached_at is not none) == result.is_reached()
  claim if result.reached_at is some(first) {
    first.case < cases.size
      and first.stage < cases[first.case].readings.size
      and @bending_at(cases[first.case], first.stage) >= @bending * 1000
      and every index in 0..=first.case {
        every stage in 0..cases[index].readings.size {
          if index < first.case or stage < first.stage {
            @bending_at(cases[index], stage) < @bending * 1000
          }
        }
      }
  }

  var bending = 0
  var best: StageIndex? = none, reached_at: StageIndex? = none
  for index, case in cases {
    for stage in 0..case.readings.size {
      reached = @bending_at(case, stage)
      if reached > bending {
        (bending, best) = (reached, StageIndex { case: index, stage })
        if reached_at is none and reached >= @bending * per_kilo { reached_at = best }
      }
    }
  }

  Outcome { bending, best, reached_at, percent: percent_of(bending, @bending * per_kilo) }
}

// Rounds toward zero.
pub fn percent_of(part: Int, whole: Int) -> Int { part * 100 / whole }
