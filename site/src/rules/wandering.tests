// Games that are played by legal moves, but with no plan.
import random { Rng }
import ./breeding { one_stop_from_a_rosette }
import ./garden { Garden }
import ./places
import ./stations { Station }

type Move = ride | wait | take_a_cutting | plant | dig_up | cross | compost

// Each garden on the way through one game. Every player has habits, so that some never ride, some
// never cross, and some fill their beds. A few take over a game that's nearly won.
pub fn gardens(seed: Int) -> List<Garden> {
  var rng = random.new(seed)
  var it = if rng.chance(0.1) { one_stop_from_a_rosette(rng.chance(0.5)) } else { Garden() }
  habits = Move.all.map(_ => 0.01 + rng.float() * rng.float())
  var seen: List<Garden> = [it]
  for _ in 0..300 {
    move = Move.all[rng.weighted(habits) else panic("no habit is zero")]
    make(move, edit it, edit rng) catch _ { continue }  // A refusal changes nothing.
    seen.push(it)
  }

  seen
}

// The garden in a game from which a day's wait would add the most to the chart, if any would add to
// it. Of those that tie, it's the latest.
pub fn eve_of_news(seed: Int) -> Garden? {
  gardens(seed).filter(it => news_due(it) > 0).max_by(it => (news_due(it), it.day))
}

fn news_due(today: Garden) -> Int {
  var tomorrow = copy today
  tomorrow.pass_day(today.tram)
  tomorrow.trials.size - today.trials.size
}

fn make(move: Move, edit it: Garden, edit rng: Rng) {
  bed = places.bed_at(it.tram)
  (plot, other) = (bed[rng.below(bed.size)], bed[rng.below(bed.size)])
  pot = places.pots[rng.below(places.pots.size)]
  match move {
    :ride => it.pass_day(Station.all[rng.below(Station.all.size)])
    :wait => it.pass_day(it.tram)
    :take_a_cutting => _ = it.take_cutting(plot)
    :plant => it.move(pot, plot)
    :dig_up => it.move(plot, pot)
    :cross => _ = it.cross(plot, other, u16.wrap(rng.next()))
    :compost => it.compost(if rng.chance(0.5) { plot } else { pot })
  }
}
