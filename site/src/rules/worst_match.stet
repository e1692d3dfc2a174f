// The fewest winners that any of two parents' remaining pairs give.
//
// Two families that are barely known can be matched in billions of ways. So it's found a charm at a
// time, keeping only the matches that could still turn out to be the worst.
import ./chart { Rosette }
import ./deduction { Known, Pairs }
import ./forecast { sets_of_stops }
import ./genes { Genes }
import ./tallies { Falls, Tally, falls_of, no_charms, strict_for }
import ./tally_lemmas {
  added, comes_from, covers, grows_fourfold, has_below, is_at_most, is_reached, lies_below,
  stays_below, tally_counts_winners, true_tally,
}
import ./true_odds { is_lowest, winners }

// Each charm falls in four ways, and a tally has at most three charms when it's given another.
const ways_for_three_charms = 4 * 4 * 4

// Each `up_to_` list has the tallies worth keeping, once that charm and those before it are
// counted.
pub fn fewest_winners(prize: Rosette, mother: Known, father: Known) -> Int {
  claim is_lowest(result, prize, mother, father)
  claim never panics

  up_to_cushion = worst([no_charms], mother.cushion, father.cushion)
  proof grows_fourfold([no_charms], up_to_cushion, mother.cushion, father.cushion, 1)
  up_to_silver = worst(up_to_cushion, mother.silver, father.silver)
  proof grows_fourfold(up_to_cushion, up_to_silver, mother.silver, father.silver, 4)
  up_to_frill = worst(up_to_silver, mother.frill, father.frill)
  proof grows_fourfold(up_to_silver, up_to_frill, mother.frill, father.frill, 16)
  up_to_bloom = worst(up_to_frill, mother.bloom, father.bloom)
  lowest =
    up_to_bloom.min_by(it => it[strict_for(prize)]) else panic("a family always has a pair left")
  proof is_reached(prize, mother, father, up_to_cushion, up_to_silver, up_to_frill, lowest)
  prove every hers: Genes, his: Genes {
    if mother.allows(hers) and father.allows(his) {
      winners(prize, hers, his) >= lowest[strict_for(prize)]
    }
  } by {
    stays_below([no_charms], up_to_cushion, mother, father, :cushion, hers, his)
    stays_below(up_to_cushion, up_to_silver, mother, father, :silver, hers, his)
    stays_below(up_to_silver, up_to_frill, mother, father, :frill, hers, his)
    stays_below(up_to_frill, up_to_bloom, mother, father, :bloom, hers, his)
    tally_counts_winners(hers, 4, prize, hers, his)
    prove winners(prize, hers, his) == true_tally(hers, his, 4)[strict_for(prize)]
  }

  lowest[strict_for(prize)]
}

// Adds one more charm to each tally, for each match of the parents' pairs. A tally is dropped if
// another is at least as low all through.
fn worst(tallies: [Tally], hers: Pairs, his: Pairs) -> List<Tally> {
  proved require every it in tallies { is_at_most(it, ways_for_three_charms) }
  claim every it in result { comes_from(it, tallies, hers, his) }
  claim covers(result, tallies, hers, his)
  claim if tallies.size > 0 and hers.size > 0 and his.size > 0 { result.size > 0 }
  claim never panics

  matches = matches_of(hers, his)
  var kept = List<Tally>()
  for done, falls in matches {
    invariant every it in matches[..done] {
      every before in tallies { has_below(kept, added(before, it)) }
    }

    for at, before in tallies {
      invariant every it in matches[..done] {
        every earlier in tallies { has_below(kept, added(earlier, it)) }
      }

      invariant every earlier in tallies[..at] { has_below(kept, added(earlier, falls)) }

      offer(edit kept, with_charm(before, falls))
    }
  }

  kept
}

// Keeps a tally unless a lower one is there already, and drops any that it's lower than.
fn offer(edit kept: List<Tally>, take tally: Tally) {
  claim every it in kept { it == old tally or (old kept).has(it) }
  claim has_below(kept, old tally) and (every it in old kept { has_below(kept, it) })

  if not kept.any(it => is_below(it, tally)) {
    kept.retain(it => not is_below(tally, it))
    kept.push(tally)
  }
}

fn matches_of(hers: Pairs, his: Pairs) -> List<Falls> {
  claim every one in hers {
    every other in his { result.has(falls_of(one, other)) }
  }

  claim every it in result {
    any one in hers {
      any other in his { it == falls_of(one, other) }
    }
  }

  Set.of(hers.flat_map(one => his.map(other => falls_of(one, other)))).keys()
}

// Adds one charm to a tally. Wherever that charm has a gap, the stop is strict for the others.
fn with_charm(others: Tally, falls: Falls) -> Tally {
  proved require is_at_most(others, ways_for_three_charms)
  claim result == added(others, falls)
  claim never panics

  List.filled_by(sets_of_stops, strict => falls.sum(it => if it & strict == 0 {
    others[it | strict]
  } else {
    0
  }))
}

fn is_below(one: Tally, other: Tally) -> Bool {
  claim result == lies_below(one, other)

  for strict in 0..sets_of_stops {
    if one[strict] > other[strict] { return false }
  }

  true
}
