// One living plant.
//
// A plant has no genes of its own to be changed, only the number of the family that has them. A
// leaf is just the station where it grew, since that and the genes decide its whole form.
import json { Json }
import ./stations { Station }

pub const leaves_a_day = 4
pub const most_leaves = 24
pub const leaves_on_a_cutting = 4

// A plant has to be this big before it can give a cutting or be a parent.
pub const leaves_when_grown = 8

// A family is a wild plant or a seedling, with every cutting that descends from it.
pub type FamilyId = Size

pub data Plant {
  family: FamilyId,
  // The oldest leaf is first. A seed has none.
  leaves: List<Station> = [],
  // How many old leaves have dropped, by which the rest keep their places in a drawing.
  fallen: Size = 0,
}

pub Plant is Json

pub fn Plant.is_grown(self) -> Bool {
  claim result == (@leaves.size >= 8)

  @leaves.size >= leaves_when_grown
}

// Spends a day in the bed at `station`.
pub fn Plant.grow(edit self, station: Station) {
  claim has_grown_a_day(old self, self, station)

  @leaves.grow_by(leaves_a_day, station)
  dropped = max(0, @leaves.size - most_leaves)
  @leaves.remove_range(0, dropped)
  @fallen += dropped
}

// The day's four new leaves are all of this station. Those that were there before are as they were,
// except that the oldest drop beyond 24. Those are counted, or the rest would move in the drawing.
pub spec fn has_grown_a_day(before: Plant, after: Plant, station: Station) -> Bool {
  kept = after.leaves.size - 4
  after.family == before.family
    and kept == min(before.leaves.size, 24 - 4)
    and after.fallen == before.fallen + before.leaves.size - kept
    and after.leaves[..kept] == before.leaves[before.leaves.size - kept..]
    and (every leaf in after.leaves[kept..] { leaf == station })
}

// A side shoot, whose leaves are like the newest of its parent's.
pub fn Plant.cutting(self) -> Plant {
  require @is_grown()
  claim result.family == @family
  claim result.leaves == @leaves[@leaves.size - 4..] and result.fallen == 0

  Plant { family: @family, leaves: @leaves[@leaves.size - leaves_on_a_cutting..] }
}

// A run of leaves that grew at one station.
pub data Growth { station: Station, leaves: Int }

// Where the plant's leaves grew, with the newest first.
pub fn Plant.history(self) -> List<Growth> {
  var runs = List<Growth>()
  for _, leaf in reverse @leaves {
    if runs.last()?.station != leaf { runs.push(Growth { station: leaf, leaves: 0 }) }
    runs[runs.size - 1].leaves += 1
  }

  runs
}

test "a full plant drops its oldest leaves as it grows new ones" {
  var moved = Plant { family: 0, leaves: List.filled(22, Station.summit) }
  moved.grow(:ferns)
  moved.grow(:orchard)
  expect moved.fallen == 6
  expect moved.history() == [
    Growth { station: :orchard, leaves: 4 },
    Growth { station: :ferns, leaves: 4 },
    Growth { station: :summit, leaves: 16 },
  ]
  expect moved.cutting().history() == [Growth { station: :orchard, leaves: 4 }]
}

expect Plant { family: 0 }.history().is_empty()

test "a plant's history has every leaf, in order" (leaves: List<Station>) {
  runs = Plant { family: 0, leaves }.history()
  expect runs.flat_map(run => List.filled(run.leaves, run.station)) == leaves.reversed()
  for later in 1..runs.size { expect runs[later].station != runs[later - 1].station }
}
