// What one pass through the test learns for the next: where more readings would have spared it a
// steep stage.
import ../model/plan { max_halts }
import ./halts { Creep, Drive, Sample, Steep }

// One truck's drive, by its case among the orders and its place in that case.
pub data Turn { order: Size, arrival: Size }

pub data ReadingPlace { turn: Turn, travel: Int }

// The most that a target's section has had so far, anywhere that it could have been read.
pub data HighPoint { bending: Int, place: ReadingPlace }

// There's a high point for each target. Each of the `remedies` is for one steep stage.
pub type Hindsight {
  pub readonly high_points: List<HighPoint?>,
  pub readonly remedies: List<List<ReadingPlace>> = [],
}

pub fn Hindsight.new(target_count: Size) -> Hindsight {
  Hindsight { high_points: List.filled(target_count, none) }
}

pub fn Hindsight.learn(edit self, turn: Turn, drive: Drive, creep: Creep) {
  // A truck that has used all its halts could only have been read in its final place.
  readable = if creep.halts.size < max_halts { drive.clear_samples() } else { [drive.last()] }

  // Only a reading before a steep stage can help it, so each has the high points as of its start.
  for steep in creep.steep {
    passed = readable[..readable.partition_point(sample => sample.travel <= steep.from)]
    @raise_high_points(turn, drive, passed)
    if @remedy(drive, steep) is some(places) { @remedies.push(places) }
  }

  // The rest of the drive can still help a later truck.
  @raise_high_points(turn, drive, readable)
}

// A mark between two sampled positions may be beyond a limit, and the next best is then taken.
fn Hindsight.raise_high_points(edit self, turn: Turn, drive: Drive, samples: [Sample]) {
  for index, edit high_point in @high_points {
    var higher = List<HighPoint>()
    for sample in samples {
      if sample.bendings[index] <= (high_point?.bending else 0) { continue }
      higher.push(HighPoint {
        bending: sample.bendings[index],
        place: ReadingPlace { turn, travel: sample.travel },
      })
    }

    higher.sort_by(each => -each.bending)
    high_point = higher.first_where(each => drive.may_halt(each.place.travel)) else continue
  }
}

// Returns none if the stage would be steep even so.
fn Hindsight.remedy(self, drive: Drive, steep: Steep) -> List<ReadingPlace>? {
  var places = List<ReadingPlace>()
  for index, peak in steep.peaks {
    if drive.is_gentle(index, peak - steep.levels[index]) { continue }
    high_point = try @high_points[index]
    if not drive.is_gentle(index, peak - high_point.bending) { return none }
    places.push(high_point.place)
  }

  places
}
