// The proof that tallies count winners, and that worst_match.stet loses no lowest one by dropping
// some. Nothing here runs.
import ./chart { Rosette }
import ./deduction { Known, Pairs, is_among }
import ./forecast { Stops, all_stops, gaps, has_stop, no_stops, plant_with, sets_of_stops }
import ./genes { Charm, Genes, Pair, Response }
import ./stations { Station }
import ./tallies { Falls, Tally, falls_of, no_charms, strict_for }
import ./true_odds { winners, winners_like, wins, with_pair }

// What worst_match.with_charm has to give.
pub spec fn added(others: [Int], falls: Falls) -> [Int] {
  claim result.size == sets_of_stops
    and (every strict: Stops {
      result[strict] == falls.sum(it => onward(others, it, strict))
    })

  require others.size == sets_of_stops

  range_list(0, sets_of_stops).map(strict => falls.sum(it => onward(others, it, strict)))
}

spec fn onward(others: [Int], gap: Stops, strict: Stops) -> Int {
  if gap & strict == 0 { others[gap | strict] } else { 0 }
}

pub spec fn is_at_most(tally: Tally, limit: Int) -> Bool {
  every strict: Stops { 0 <= tally[strict] <= limit }
}

pub spec fn lies_below(one: [Int], other: [Int]) -> Bool {
  one.size == sets_of_stops == other.size and (every strict: Stops { one[strict] <= other[strict] })
}

pub spec fn has_below(tallies: [Tally], other: [Int]) -> Bool {
  any it in tallies { lies_below(it, other) }
}

pub spec fn comes_from(tally: Tally, tallies: [Tally], hers: Pairs, his: Pairs) -> Bool {
  any before in tallies {
    any one in hers {
      any other in his { tally == added(before, falls_of(one, other)) }
    }
  }
}

pub spec fn covers(kept: [Tally], tallies: [Tally], hers: Pairs, his: Pairs) -> Bool {
  every before in tallies {
    every one in hers {
      every other in his { has_below(kept, added(before, falls_of(one, other))) }
    }
  }
}

// The tally of two plants' first few charms.
pub spec fn true_tally(hers: Genes, his: Genes, charms: Int) -> [Int] {
  require 0 <= charms <= 4
  claim result.size == sets_of_stops

  if charms == 0 { return no_charms }
  charm = Charm.all[charms - 1]
  added(true_tally(hers, his, charms - 1), falls_of(hers.pair(charm), his.pair(charm)))
}

// No two of the four charms have a gap at one stop, and none has one at a strict stop.
spec fn fit_together(
  strict: Stops,
  cushion: Stops,
  silver: Stops,
  frill: Stops,
  bloom: Stops,
) -> Bool {
  bloom & strict == 0
    and frill & (bloom | strict) == 0
    and silver & (frill | (bloom | strict)) == 0
    and cushion & (silver | (frill | (bloom | strict))) == 0
}

pub proof fn grows_fourfold(tallies: [Tally], kept: [Tally], hers: Pairs, his: Pairs, limit: Int) {
  require every it in tallies { is_at_most(it, limit) },
    every it in kept { comes_from(it, tallies, hers, his) }
  claim every it in kept { is_at_most(it, 4 * limit) }
}

// A tally that's at or below the true one is still there once another charm has been added.
pub proof fn stays_below(
  tallies: [Tally],
  kept: [Tally],
  mother: Known,
  father: Known,
  charm: Charm,
  her_genes: Genes,
  his_genes: Genes,
) {
  require covers(kept, tallies, mother.pairs(charm), father.pairs(charm)),
    mother.allows(her_genes),
    father.allows(his_genes)
  require has_below(tallies, true_tally(her_genes, his_genes, Int(charm)))
  claim has_below(kept, true_tally(her_genes, his_genes, Int(charm) + 1))

  (hers, his, her_pair, his_pair) =
    (mother.pairs(charm), father.pairs(charm), her_genes.pair(charm), his_genes.pair(charm))
  truth = true_tally(her_genes, his_genes, Int(charm))
  prove is_among(her_pair, hers) and is_among(his_pair, his)
  prove true_tally(her_genes, his_genes, Int(charm) + 1)
    == added(truth, falls_of(her_pair, his_pair))
  before = tallies.first_where(it => lies_below(it, truth)) else return
  her_listed = hers.first_where(it => deduction.is_same(it, her_pair)) else return
  his_listed = his.first_where(it => deduction.is_same(it, his_pair)) else return
  prove lies_below(
    added(before, falls_of(her_listed, his_listed)),
    added(truth, falls_of(her_listed, his_listed)),
  )
  prove every strict: Stops {
    falls_of(her_listed, his_listed).sum(it => onward(truth, it, strict))
      == falls_of(her_pair, his_pair).sum(it => onward(truth, it, strict))
  } by {
    either_way_round(truth, strict, her_listed, her_pair, his_listed, his_pair)
  }

  prove has_below(kept, added(before, falls_of(her_listed, his_listed)))
}

proof fn either_way_round(
  truth: [Int],
  strict: Stops,
  her_listed: Pair<Response>,
  her_pair: Pair<Response>,
  his_listed: Pair<Response>,
  his_pair: Pair<Response>,
) {
  require truth.size == sets_of_stops,
    deduction.is_same(her_listed, her_pair),
    deduction.is_same(his_listed, his_pair)
  claim falls_of(her_listed, his_listed).sum(it => onward(truth, it, strict))
    == falls_of(her_pair, his_pair).sum(it => onward(truth, it, strict))
}

// Whether a seed wins can be told from its charms' gaps alone.
pub proof fn gaps_decide(prize: Rosette, seed: Genes) {
  spec cushion = gaps(seed.cushion)
  spec silver = gaps(seed.silver)
  spec frill = gaps(seed.frill)
  spec bloom = gaps(seed.bloom)
  claim wins(seed, prize) == fit_together(strict_for(prize), cushion, silver, frill, bloom)
  claim wins(seed, :lovely) == (forecast.score(seed) == 5)
  claim wins(seed, :flawless) == ((cushion, silver, frill, bloom) == (0, 0, 0, 0))

  gaps_overlap(cushion, silver, frill, bloom)
  prove every station: Station {
    seed.form_at(station).is_lovely() == (lacking(station, cushion, silver, frill, bloom) <= 1)
  }

  prove every station: Station {
    (every charm: Charm { seed.form_at(station).shows(charm) })
      == (lacking(station, cushion, silver, frill, bloom) == 0)
  }
}

spec fn lacking(
  station: Station,
  cushion: Stops,
  silver: Stops,
  frill: Stops,
  bloom: Stops,
) -> Int {
  [cushion, silver, frill, bloom].count(it => has_stop(it, station))
}

proof fn gaps_overlap(cushion: Stops, silver: Stops, frill: Stops, bloom: Stops) {
  claim fit_together(no_stops, cushion, silver, frill, bloom)
    == Station.all.all(it => lacking(it, cushion, silver, frill, bloom) <= 1)
  claim fit_together(all_stops, cushion, silver, frill, bloom)
    == ((cushion, silver, frill, bloom) == (0, 0, 0, 0))
  claim ((cushion, silver, frill, bloom) == (0, 0, 0, 0))
    == Station.all.all(it => lacking(it, cushion, silver, frill, bloom) == 0)
}

// The stops that are strict once all but a seed's first few charms are counted, or none if it has
// lost already.
spec fn strict_after(seed: Genes, charms: Int, prize: Rosette) -> Stops? {
  require 0 <= charms <= 4
  decreases 4 - charms

  if charms == 4 { return strict_for(prize) }
  strict = try strict_after(seed, charms + 1, prize)
  gap = gaps(seed.pair(Charm.all[charms]))
  if gap & strict == 0 { gap | strict } else { none }
}

spec fn tallied(seed: Genes, charms: Int, prize: Rosette, tally: [Int]) -> Int {
  if strict_after(seed, charms, prize) is some(strict) { tally[strict] } else { 0 }
}

pub proof fn tally_counts_winners(
  seed: Genes,
  charms: Int,
  prize: Rosette,
  hers: Genes,
  his: Genes,
) {
  require 0 <= charms <= 4
  claim winners_like(seed, charms, prize, hers, his)
    == tallied(seed, charms, prize, true_tally(hers, his, charms))
  decreases charms

  if charms == 0 {
    gaps_decide(prize, seed)
    prove wins(seed, prize) == (strict_after(seed, 0, prize) is not none)

    return
  }

  charm = Charm.all[charms - 1]
  (one, other, tally) = (hers.pair(charm), his.pair(charm), true_tally(hers, his, charms - 1))
  tally_counts_winners(with_pair(seed, charm, one.first, other.first), charms - 1, prize, hers, his)
  tally_counts_winners(
    with_pair(seed, charm, one.first, other.second),
    charms - 1,
    prize,
    hers,
    his,
  )
  tally_counts_winners(
    with_pair(seed, charm, one.second, other.first),
    charms - 1,
    prize,
    hers,
    his,
  )
  tally_counts_winners(
    with_pair(seed, charm, one.second, other.second),
    charms - 1,
    prize,
    hers,
    his,
  )
  four_ways_add_up(seed, charm, prize, tally, one, other)
}

proof fn four_ways_add_up(
  seed: Genes,
  charm: Charm,
  prize: Rosette,
  tally: [Int],
  one: Pair<Response>,
  other: Pair<Response>,
) {
  require tally.size == sets_of_stops
  claim tallied(seed, Int(charm) + 1, prize, added(tally, falls_of(one, other)))
    == tallied(with_pair(seed, charm, one.first, other.first), Int(charm), prize, tally)
      + tallied(with_pair(seed, charm, one.first, other.second), Int(charm), prize, tally)
      + tallied(with_pair(seed, charm, one.second, other.first), Int(charm), prize, tally)
      + tallied(with_pair(seed, charm, one.second, other.second), Int(charm), prize, tally)

  one_way(seed, charm, prize, tally, one.first, other.first)
  one_way(seed, charm, prize, tally, one.first, other.second)
  one_way(seed, charm, prize, tally, one.second, other.first)
  one_way(seed, charm, prize, tally, one.second, other.second)
}

proof fn one_way(
  seed: Genes,
  charm: Charm,
  prize: Rosette,
  tally: [Int],
  first: Response,
  second: Response,
) {
  require tally.size == sets_of_stops
  claim tallied(with_pair(seed, charm, first, second), Int(charm), prize, tally)
    == if strict_after(seed, Int(charm) + 1, prize) is some(strict) {
      onward(tally, gaps(Pair { first, second }), strict)
    } else {
      0
    }
}

// Each tally that's kept is the true one for some of the parents' remaining pairs.
pub proof fn is_reached(
  prize: Rosette,
  mother: Known,
  father: Known,
  up_to_cushion: [Tally],
  up_to_silver: [Tally],
  up_to_frill: [Tally],
  tally: Tally,
) {
  require every it in up_to_cushion { comes_from(it, [no_charms], mother.cushion, father.cushion) }
  require every it in up_to_silver { comes_from(it, up_to_cushion, mother.silver, father.silver) }
  require every it in up_to_frill { comes_from(it, up_to_silver, mother.frill, father.frill) }
  require comes_from(tally, up_to_frill, mother.bloom, father.bloom)
  claim any hers: Genes, his: Genes {
    mother.allows(hers)
      and father.allows(his)
      and winners(prize, hers, his) == tally[strict_for(prize)]
  }

  (before_bloom, her_bloom, his_bloom) =
    source_of(tally, up_to_frill, mother.bloom, father.bloom) else return
  (before_frill, her_frill, his_frill) =
    source_of(before_bloom, up_to_silver, mother.frill, father.frill) else return
  (before_silver, her_silver, his_silver) =
    source_of(before_frill, up_to_cushion, mother.silver, father.silver) else return
  (_, her_cushion, his_cushion) =
    source_of(before_silver, [no_charms], mother.cushion, father.cushion) else return
  hers = plant_with(her_cushion, her_silver, her_frill, her_bloom)
  his = plant_with(his_cushion, his_silver, his_frill, his_bloom)
  prove mother.allows(hers) and father.allows(his)
  prove true_tally(hers, his, 4) == tally
  tally_counts_winners(hers, 4, prize, hers, his)
}

// The tally that this one was made from, and the mother's and father's pairs that were added to it.
spec fn source_of(
  tally: Tally,
  tallies: [Tally],
  hers: Pairs,
  his: Pairs,
) -> (Tally, Pair<Response>, Pair<Response>)? {
  claim if comes_from(tally, tallies, hers, his) { result is not none }
  claim if result is some((before, one, other)) {
    tallies.has(before)
      and hers.has(one)
      and his.has(other)
      and tally == added(before, falls_of(one, other))
  }

  before = try tallies.first_where(it => any her_choice in hers {
    any his_choice in his { tally == added(it, falls_of(her_choice, his_choice)) }
  })

  one = try hers.first_where(her_choice => any his_choice in his {
    tally == added(before, falls_of(her_choice, his_choice))
  })

  other = try his.first_where(his_choice => tally == added(before, falls_of(one, his_choice)))
  (before, one, other)
}

// The chance is the same, whichever way round a parent's two genes are.
pub proof fn order_is_no_matter(
  prize: Rosette,
  hers: Genes,
  his: Genes,
  mother: Genes,
  father: Genes,
) {
  require every charm: Charm {
    deduction.is_same(hers.pair(charm), mother.pair(charm))
      and deduction.is_same(his.pair(charm), father.pair(charm))
  }

  claim winners(prize, hers, his) == winners(prize, mother, father)

  tallies_agree(4, hers, his, mother, father)
  tally_counts_winners(hers, 4, prize, hers, his)
}

proof fn tallies_agree(charms: Int, hers: Genes, his: Genes, mother: Genes, father: Genes) {
  require 0 <= charms <= 4
  require every charm: Charm {
    deduction.is_same(hers.pair(charm), mother.pair(charm))
      and deduction.is_same(his.pair(charm), father.pair(charm))
  }

  claim true_tally(hers, his, charms) == true_tally(mother, father, charms)

  if charms == 0 { return }
  tallies_agree(charms - 1, hers, his, mother, father)
  charm = Charm.all[charms - 1]
  prove every strict: Stops {
    true_tally(hers, his, charms)[strict] == true_tally(mother, father, charms)[strict]
  } by {
    either_way_round(
      true_tally(hers, his, charms - 1),
      strict,
      hers.pair(charm),
      mother.pair(charm),
      his.pair(charm),
      father.pair(charm),
    )
  }
}
