// A seed's chance of a prize.
import ./chart { Rosette }
import ./deduction { Known }
import ./forecast { gaps, is_possible }
import ./garden { Garden }
import ./genes { Charm, Genes }
import ./plant { FamilyId }
import ./stations { Station }
import ./tally_lemmas
import ./true_odds { is_lowest, winners, wins }
import ./worst_match

// Each charm's genes can fall in four ways, so there are this many seeds, all equally likely.
pub const seeds = 256

// The numbers are how many of those seeds win.
pub type Odds = no_chance | not_known | at_least(Int) | exactly(Int)

pub fn of_winning(prize: Rosette, mother: Known, father: Known) -> Odds {
  spec are_known = every charm: Charm {
    mother.pairs(charm).size == 1 and father.pairs(charm).size == 1
  }

  claim (result == :no_chance) == (every seed: Genes {
    not (is_possible(seed, mother, father) and wins(seed, prize))
  })

  claim match result {
    :no_chance => true
    :not_known => is_lowest(0, prize, mother, father)
    :at_least(count) => count != 0 and is_lowest(count, prize, mother, father) and not are_known
    :exactly(count) => count != 0 and is_lowest(count, prize, mother, father) and are_known
  }

  claim never panics

  if not can_win(prize, mother, father) { return :no_chance }
  fewest = worst_match.fewest_winners(prize, mother, father)
  if fewest == 0 { return :not_known }
  if is_complete(mother) and is_complete(father) { :exactly(fewest) } else { :at_least(fewest) }
}

fn is_complete(known: Known) -> Bool { Charm.all.all(charm => known.pairs(charm).size == 1) }

fn can_win(prize: Rosette, mother: Known, father: Known) -> Bool {
  claim result == (any seed: Genes { is_possible(seed, mother, father) and wins(seed, prize) })

  prove every seed: Genes {
    wins(seed, :lovely) == (forecast.score(seed) == 5)
      and wins(seed, :flawless)
        == ((gaps(seed.cushion), gaps(seed.silver), gaps(seed.frill), gaps(seed.bloom))
          == (0, 0, 0, 0))
  } by {
    tally_lemmas.gaps_decide(prize, seed)
  }

  if prize == :lovely { return forecast.at_best(mother, father) == Station.all.size }
  for charm in Charm.all {
    if not forecast.possible_gaps(mother.pairs(charm), father.pairs(charm)).has(0) { return false }
  }

  proof forecast.charms_mix_freely(mother, father, 0, 0, 0, 0)
  true
}

// The odds are never wrong about two families' hidden genes, or about any seed that they give.
pub proof fn odds_are_true(
  of: Garden,
  one: FamilyId,
  other: FamilyId,
  seed: Genes,
  prize: Rosette,
) {
  require one < of.families.size, other < of.families.size
  require genes.is_child(seed, of.genes_of(one), of.genes_of(other))

  spec known = deduction.known(of)
  spec truth = winners(prize, of.genes_of(one), of.genes_of(other))
  claim match of_winning(prize, known[one], known[other]) {
    :no_chance => not wins(seed, prize)
    :not_known => true
    :at_least(count) => truth >= count
    :exactly(count) => truth == count
  }

  forecast.seed_is_possible(seed, of.genes_of(one), of.genes_of(other), known[one], known[other])
  if of_winning(prize, known[one], known[other]) is :exactly(count) {
    prove every hers: Genes, his: Genes {
      if known[one].allows(hers) and known[other].allows(his) { winners(prize, hers, his) == truth }
    } by {
      tally_lemmas.order_is_no_matter(prize, hers, his, of.genes_of(one), of.genes_of(other))
    }
  }
}
