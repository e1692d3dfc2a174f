// A seed's chance of a prize.
//
// Two families that are barely known can be matched in billions of ways. So the lowest chance is
// found a charm at a time, keeping only the matches that could still turn out to be the worst.
import ./chart { Rosette }
import ./deduction { Known, Pairs }
import ./forecast { Stops, gaps }
import ./genes { Charm, Pair, Response }
import ./stations { Station }

// Each charm's genes can fall in four ways, so there are this many seeds, all equally likely.
pub const seeds = 256

// The numbers are how many of those seeds win.
pub type Odds = no_chance | not_known | at_least(Int) | exactly(Int)

pub fn of_winning(prize: Rosette, mother: Known, father: Known) -> Odds {
  if not can_win(prize, mother, father) { return :no_chance }
  winners = fewest_winners(prize, mother, father)
  if winners == 0 { return :not_known }
  if is_complete(mother) and is_complete(father) { :exactly(winners) } else { :at_least(winners) }
}

fn is_complete(known: Known) -> Bool { Charm.all.all(charm => known.pairs(charm).size == 1) }

fn can_win(prize: Rosette, mother: Known, father: Known) -> Bool {
  match prize {
    :lovely => forecast.at_best(mother, father) == Station.all.size
    :flawless => Charm.all.all(
      charm => forecast.possible_gaps(mother.pairs(charm), father.pairs(charm)).has(0)
    )
  }
}

// A winner can spare one charm at each stop, and for gold it can spare none. For each set of stops
// that have none left to spare, a tally says in how many ways some charms can fall and still win.
type Tally = List<Int> where it.size == 32

fn fewest_winners(prize: Rosette, mother: Known, father: Known) -> Int {
  var tallies: List<Tally> = [List.filled(32, 1)]
  for charm in Charm.all {
    tallies = worst(tallies, mother.pairs(charm), father.pairs(charm))
  }

  strict = if prize == :flawless { 31 } else { 0 }
  tallies.map(it => it[strict]).min() else panic("a family always has a pair left")
}

// Adds one more charm to each tally, for each match of the parents' pairs. A tally is dropped if
// another is at least as low all through.
fn worst(tallies: [Tally], hers: Pairs, his: Pairs) -> List<Tally> {
  var kept = List<Tally>()
  for falls in Set.of(hers.flat_map(one => his.map(other => falls_of(one, other)))) {
    for before in tallies {
      tally = with_charm(before, falls)
      if not kept.any(it => is_below(it, tally)) {
        kept.retain(it => not is_below(tally, it))
        kept.push(tally)
      }
    }
  }

  kept
}

// The gaps that each of a match's four seeds would have.
type Falls = [Stops; 4]

fn falls_of(hers: Pair<Response>, his: Pair<Response>) -> Falls {
  [
    gaps(Pair { first: hers.first, second: his.first }),
    gaps(Pair { first: hers.first, second: his.second }),
    gaps(Pair { first: hers.second, second: his.first }),
    gaps(Pair { first: hers.second, second: his.second }),
  ]
}

fn with_charm(others: Tally, falls: Falls) -> Tally {
  List.filled_by(32, strict => falls.sum(it => if it & strict == 0 {
    others[it | strict]
  } else {
    0
  }))
}

fn is_below(one: Tally, other: Tally) -> Bool {
  for strict in 0..32 {
    if one[strict] > other[strict] { return false }
  }

  true
}
