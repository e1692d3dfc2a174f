// The fewest winners that any of two parents' remaining pairs give.
//
// Two families that are barely known can be matched in billions of ways. So it's found a charm at a
// time, keeping only the matches that could still turn out to be the worst.
import ./chart { Rosette }
import ./deduction { Known, Pairs }
import ./genes { Genes }
import ./tallies { Falls, Tally, added, falls_of, is_at_most, is_below, no_charms, strict_for, with_charm }
import ./tally_lemmas { comes_from, covers, grows_fourfold, has_below, is_reached, stays_below, tally_counts_winners, true_tally }
import ./true_odds { is_lowest, winners }

pub fn fewest_winners(prize: Rosette, mother: Known, father: Known) -> Int {
  claim is_lowest(result, prize, mother, father)
  claim never panics

  one = worst([no_charms], mother.cushion, father.cushion)
  proof grows_fourfold([no_charms], one, mother.cushion, father.cushion, 1)
  two = worst(one, mother.silver, father.silver)
  proof grows_fourfold(one, two, mother.silver, father.silver, 4)
  three = worst(two, mother.frill, father.frill)
  proof grows_fourfold(two, three, mother.frill, father.frill, 16)
  four = worst(three, mother.bloom, father.bloom)
  lowest = four.min_by(it => it[strict_for(prize)]) else panic("a family always has a pair left")
  proof is_reached(prize, mother, father, one, two, three, lowest)
  prove every hers: Genes, his: Genes {
    if mother.allows(hers) and father.allows(his) {
      winners(prize, hers, his) >= lowest[strict_for(prize)]
    }
  } by {
    stays_below([no_charms], one, mother, father, :cushion, hers, his)
    stays_below(one, two, mother, father, :silver, hers, his)
    stays_below(two, three, mother, father, :frill, hers, his)
    stays_below(three, four, mother, father, :bloom, hers, his)
    tally_counts_winners(hers, 4, prize, hers, his)
    prove winners(prize, hers, his) == true_tally(hers, his, 4)[strict_for(prize)]
  }

  lowest[strict_for(prize)]
}

// Adds one more charm to each tally, for each match of the parents' pairs. A tally is dropped if
// another is at least as low all through.
fn worst(tallies: [Tally], hers: Pairs, his: Pairs) -> List<Tally> {
  proved require every it in tallies { is_at_most(it, 64) }
  claim every it in result { comes_from(it, tallies, hers, his) }
  claim covers(result, tallies, hers, his)
  claim if tallies.size > 0 and hers.size > 0 and his.size > 0 { result.size > 0 }
  claim never panics

  matches = matches_of(hers, his)
  var kept = List<Tally>()
  for done, falls in matches {
    invariant every it in matches[..done] {
      every before in tallies { has_below(kept, added(before, it)) }
    }

    for at, before in tallies {
      invariant every it in matches[..done] {
        every earlier in tallies { has_below(kept, added(earlier, it)) }
      }

      invariant every earlier in tallies[..at] { has_below(kept, added(earlier, falls)) }

      offer(edit kept, with_charm(before, falls))
    }
  }

  kept
}

// Keeps a tally unless a lower one is there already, and drops any that it's lower than.
fn offer(edit kept: List<Tally>, take tally: Tally) {
  claim every it in kept { it == old tally or (old kept).has(it) }
  claim has_below(kept, old tally) and (every it in old kept { has_below(kept, it) })

  if not kept.any(it => is_below(it, tally)) {
    kept.retain(it => not is_below(tally, it))
    kept.push(tally)
  }
}

fn matches_of(hers: Pairs, his: Pairs) -> List<Falls> {
  claim every one in hers {
    every other in his { result.has(falls_of(one, other)) }
  }

  claim every it in result {
    any one in hers {
      any other in his { it == falls_of(one, other) }
    }
  }

  Set.of(hers.flat_map(one => his.map(other => falls_of(one, other)))).keys()
}
