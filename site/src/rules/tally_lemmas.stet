// The proof that tallies count winners, and that worst_match.stet loses no lowest one by dropping
// some. Nothing here runs.
import ./chart { Rosette }
import ./deduction { Known, Pairs, is_among }
import ./forecast { Stops, gaps, has_stop, plant_with }
import ./genes { Charm, Genes, Pair, Response }
import ./stations { Station }
import ./tallies { Tally, added, falls_of, is_at_most, lies_below, no_charms, onward, strict_for }
import ./true_odds { winners, winners_like, wins, with_pair }

pub proof fn grows_fourfold(tallies: [Tally], kept: [Tally], hers: Pairs, his: Pairs, limit: Int) {
  require every it in tallies { is_at_most(it, limit) },
    every it in kept { comes_from(it, tallies, hers, his) }
  claim every it in kept { is_at_most(it, 4 * limit) }
}

pub spec fn has_below(tallies: [Tally], other: [Int]) -> Bool {
  any it in tallies { lies_below(it, other) }
}

pub spec fn comes_from(tally: Tally, tallies: [Tally], hers: Pairs, his: Pairs) -> Bool {
  any before in tallies {
    any one in hers {
      any other in his { tally == added(before, falls_of(one, other)) }
    }
  }
}

pub spec fn covers(kept: [Tally], tallies: [Tally], hers: Pairs, his: Pairs) -> Bool {
  every before in tallies {
    every one in hers {
      every other in his { has_below(kept, added(before, falls_of(one, other))) }
    }
  }
}

// The tally of two plants' first few charms.
pub spec fn true_tally(hers: Genes, his: Genes, charms: Int) -> [Int] {
  require 0 <= charms <= 4
  claim result.size == 32

  if charms == 0 { return no_charms }
  charm = Charm.all[charms - 1]
  added(true_tally(hers, his, charms - 1), falls_of(hers.pair(charm), his.pair(charm)))
}

// No two of the four charms have a gap at one stop, and none has one at a strict stop.
spec fn fit_together(strict: Stops, a: Stops, b: Stops, c: Stops, d: Stops) -> Bool {
  d & strict == 0
    and c & (d | strict) == 0
    and b & (c | (d | strict)) == 0
    and a & (b | (c | (d | strict))) == 0
}

// A tally that's at or below the true one is still there once another charm has been added.
pub proof fn stays_below(
  tallies: [Tally],
  kept: [Tally],
  mother: Known,
  father: Known,
  charm: Charm,
  her_genes: Genes,
  his_genes: Genes,
) {
  require covers(kept, tallies, mother.pairs(charm), father.pairs(charm)),
    mother.allows(her_genes),
    father.allows(his_genes)
  require has_below(tallies, true_tally(her_genes, his_genes, Int(charm)))
  claim has_below(kept, true_tally(her_genes, his_genes, Int(charm) + 1))

  (hers, his, one, other) =
    (mother.pairs(charm), father.pairs(charm), her_genes.pair(charm), his_genes.pair(charm))
  truth = true_tally(her_genes, his_genes, Int(charm))
  prove is_among(one, hers) and is_among(other, his)
  prove true_tally(her_genes, his_genes, Int(charm) + 1) == added(truth, falls_of(one, other))
  before = tallies.first_where(it => lies_below(it, truth)) else return
  a = hers.first_where(it => deduction.is_same(it, one)) else return
  b = his.first_where(it => deduction.is_same(it, other)) else return
  prove lies_below(added(before, falls_of(a, b)), added(truth, falls_of(a, b)))
  prove every strict: Stops {
    falls_of(a, b).sum(it => onward(truth, it, strict))
      == falls_of(one, other).sum(it => onward(truth, it, strict))
  } by {
    either_way_round(truth, strict, a, one, b, other)
  }

  prove has_below(kept, added(before, falls_of(a, b)))
}

proof fn either_way_round(
  truth: [Int],
  strict: Stops,
  a: Pair<Response>,
  one: Pair<Response>,
  b: Pair<Response>,
  other: Pair<Response>,
) {
  require truth.size == 32, deduction.is_same(a, one), deduction.is_same(b, other)
  claim falls_of(a, b).sum(it => onward(truth, it, strict))
    == falls_of(one, other).sum(it => onward(truth, it, strict))
}

// Whether a seed wins can be told from its charms' gaps alone.
pub proof fn gaps_decide(prize: Rosette, seed: Genes) {
  spec a = gaps(seed.cushion)
  spec b = gaps(seed.silver)
  spec c = gaps(seed.frill)
  spec d = gaps(seed.bloom)
  claim wins(seed, prize) == fit_together(strict_for(prize), a, b, c, d)
  claim wins(seed, :lovely) == (forecast.score(seed) == 5)
  claim wins(seed, :flawless) == ((a, b, c, d) == (0, 0, 0, 0))

  gaps_overlap(a, b, c, d)
  prove every station: Station {
    seed.form_at(station).is_lovely() == (lacking(station, a, b, c, d) <= 1)
  }

  prove every station: Station {
    (every charm: Charm { seed.form_at(station).shows(charm) })
      == (lacking(station, a, b, c, d) == 0)
  }
}

spec fn lacking(station: Station, a: Stops, b: Stops, c: Stops, d: Stops) -> Int {
  [a, b, c, d].count(it => has_stop(it, station))
}

proof fn gaps_overlap(a: Stops, b: Stops, c: Stops, d: Stops) {
  claim fit_together(0, a, b, c, d) == Station.all.all(it => lacking(it, a, b, c, d) <= 1)
  claim fit_together(31, a, b, c, d) == ((a, b, c, d) == (0, 0, 0, 0))
  claim ((a, b, c, d) == (0, 0, 0, 0)) == Station.all.all(it => lacking(it, a, b, c, d) == 0)
}

// The stops that have no charm to spare, once all but a seed's first few charms are counted, or
// none if it has lost already.
spec fn strict_after(seed: Genes, charms: Int, prize: Rosette) -> Stops? {
  require 0 <= charms <= 4
  decreases 4 - charms

  if charms == 4 { return strict_for(prize) }
  strict = try strict_after(seed, charms + 1, prize)
  gap = gaps(seed.pair(Charm.all[charms]))
  if gap & strict == 0 { gap | strict } else { none }
}

spec fn tallied(seed: Genes, charms: Int, prize: Rosette, tally: [Int]) -> Int {
  if strict_after(seed, charms, prize) is some(strict) { tally[strict] } else { 0 }
}

pub proof fn tally_counts_winners(seed: Genes, charms: Int, prize: Rosette, hers: Genes, his: Genes) {
  require 0 <= charms <= 4
  claim winners_like(seed, charms, prize, hers, his)
    == tallied(seed, charms, prize, true_tally(hers, his, charms))
  decreases charms

  if charms == 0 {
    gaps_decide(prize, seed)
    prove wins(seed, prize) == (strict_after(seed, 0, prize) is not none)

    return
  }

  charm = Charm.all[charms - 1]
  (one, other, tally) = (hers.pair(charm), his.pair(charm), true_tally(hers, his, charms - 1))
  tally_counts_winners(with_pair(seed, charm, one.first, other.first), charms - 1, prize, hers, his)
  tally_counts_winners(
    with_pair(seed, charm, one.first, other.second),
    charms - 1,
    prize,
    hers,
    his,
  )
  tally_counts_winners(
    with_pair(seed, charm, one.second, other.first),
    charms - 1,
    prize,
    hers,
    his,
  )
  tally_counts_winners(
    with_pair(seed, charm, one.second, other.second),
    charms - 1,
    prize,
    hers,
    his,
  )
  four_ways_add_up(seed, charm, prize, tally, one, other)
}

proof fn four_ways_add_up(
  seed: Genes,
  charm: Charm,
  prize: Rosette,
  tally: [Int],
  one: Pair<Response>,
  other: Pair<Response>,
) {
  require tally.size == 32
  claim tallied(seed, Int(charm) + 1, prize, added(tally, falls_of(one, other)))
    == tallied(with_pair(seed, charm, one.first, other.first), Int(charm), prize, tally)
      + tallied(with_pair(seed, charm, one.first, other.second), Int(charm), prize, tally)
      + tallied(with_pair(seed, charm, one.second, other.first), Int(charm), prize, tally)
      + tallied(with_pair(seed, charm, one.second, other.second), Int(charm), prize, tally)

  one_way(seed, charm, prize, tally, one.first, other.first)
  one_way(seed, charm, prize, tally, one.first, other.second)
  one_way(seed, charm, prize, tally, one.second, other.first)
  one_way(seed, charm, prize, tally, one.second, other.second)
}

proof fn one_way(
  seed: Genes,
  charm: Charm,
  prize: Rosette,
  tally: [Int],
  first: Response,
  second: Response,
) {
  require tally.size == 32
  claim tallied(with_pair(seed, charm, first, second), Int(charm), prize, tally)
    == if strict_after(seed, Int(charm) + 1, prize) is some(strict) {
      onward(tally, gaps(Pair { first, second }), strict)
    } else {
      0
    }
}

// Each tally that's kept is the true one for some of the parents' remaining pairs.
pub proof fn is_reached(
  prize: Rosette,
  mother: Known,
  father: Known,
  one: [Tally],
  two: [Tally],
  three: [Tally],
  tally: Tally,
) {
  require every it in one { comes_from(it, [no_charms], mother.cushion, father.cushion) }
  require every it in two { comes_from(it, one, mother.silver, father.silver) }
  require every it in three { comes_from(it, two, mother.frill, father.frill) }
  require comes_from(tally, three, mother.bloom, father.bloom)
  claim any hers: Genes, his: Genes {
    mother.allows(hers)
      and father.allows(his)
      and winners(prize, hers, his) == tally[strict_for(prize)]
  }

  d = source_of(tally, three, mother.bloom, father.bloom) else return
  c = source_of(d.0, two, mother.frill, father.frill) else return
  b = source_of(c.0, one, mother.silver, father.silver) else return
  a = source_of(b.0, [no_charms], mother.cushion, father.cushion) else return
  (hers, his) = (plant_with(a.1, b.1, c.1, d.1), plant_with(a.2, b.2, c.2, d.2))
  prove mother.allows(hers) and father.allows(his)
  prove true_tally(hers, his, 4) == tally
  tally_counts_winners(hers, 4, prize, hers, his)
}

spec fn source_of(
  tally: Tally,
  tallies: [Tally],
  hers: Pairs,
  his: Pairs,
) -> (Tally, Pair<Response>, Pair<Response>)? {
  claim if comes_from(tally, tallies, hers, his) { result is not none }
  claim if result is some((before, one, other)) {
    tallies.has(before)
      and hers.has(one)
      and his.has(other)
      and tally == added(before, falls_of(one, other))
  }

  before = try tallies.first_where(it => any a in hers {
    any b in his { tally == added(it, falls_of(a, b)) }
  })

  one = try hers.first_where(a => any b in his { tally == added(before, falls_of(a, b)) })
  other = try his.first_where(b => tally == added(before, falls_of(one, b)))
  (before, one, other)
}

// The chance is the same, whichever way round a parent's two genes are.
pub proof fn order_is_no_matter(
  prize: Rosette,
  hers: Genes,
  his: Genes,
  mother: Genes,
  father: Genes,
) {
  require every charm: Charm {
    deduction.is_same(hers.pair(charm), mother.pair(charm))
      and deduction.is_same(his.pair(charm), father.pair(charm))
  }

  claim winners(prize, hers, his) == winners(prize, mother, father)

  tallies_agree(4, hers, his, mother, father)
  tally_counts_winners(hers, 4, prize, hers, his)
}

proof fn tallies_agree(charms: Int, hers: Genes, his: Genes, mother: Genes, father: Genes) {
  require 0 <= charms <= 4
  require every charm: Charm {
    deduction.is_same(hers.pair(charm), mother.pair(charm))
      and deduction.is_same(his.pair(charm), father.pair(charm))
  }

  claim true_tally(hers, his, charms) == true_tally(mother, father, charms)

  if charms == 0 { return }
  tallies_agree(charms - 1, hers, his, mother, father)
  charm = Charm.all[charms - 1]
  prove every strict: Stops {
    true_tally(hers, his, charms)[strict] == true_tally(mother, father, charms)[strict]
  } by {
    either_way_round(
      true_tally(hers, his, charms - 1),
      strict,
      hers.pair(charm),
      mother.pair(charm),
      his.pair(charm),
      father.pair(charm),
    )
  }
}
