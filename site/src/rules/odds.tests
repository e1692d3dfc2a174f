import random { Rng }
import ./breeding { toured, with_morning_bell }
import ./deduction { pedigree }
import ./forecast { known_as, mixtures }
import ./garden { Garden, hidden_genes }
import ./genes { Genes }
import ./lookalikes { any_genes }
import ./wild { ghost, moon }

fn both(of: Garden, one: Int, other: Int) -> (Odds, Odds) {
  known = deduction.known(of)
  (of_winning(:lovely, known[one], known[other]), of_winning(:flawless, known[one], known[other]))
}

test "the chances follow what has been tried" {
  (orchard, bell) = (0, 5)
  expect both(Garden(), moon, ghost) == (:not_known, :not_known)
  expect both(toured(Garden(), [:summit, :clouds]), moon, ghost) == (:no_chance, :no_chance)
  expect both(with_morning_bell(is_toured: false), bell, bell) == (:no_chance, :no_chance)
  later = toured(with_morning_bell(), [:summit, :orchard])
  expect both(later, bell, moon) == (:at_least(12), :no_chance)
  expect both(later, bell, orchard) == (:at_least(16), :no_chance)
}

// The model makes the cross with every toss of the coins, and grows each seed at each stop.
fn grown_winners(prize: Rosette, mother: Genes, father: Genes) -> Int {
  needed = if prize == :flawless { 4 } else { 3 }
  List.filled_by(256, luck => genes.cross(mother, father, u16(luck))).count(seed => {
    Station.all.all(station => seed.form_at(station).charms().size >= needed)
  })
}

// Plants with genes at random seldom win, so these have more than their share of "always".
fn promising(edit rng: Rng) -> Genes {
  var it = any_genes(edit rng)
  if rng.chance(0.6) { it.cushion.first = :steady }
  if rng.chance(0.6) { it.silver.second = :steady }
  if rng.chance(0.4) { it.frill.first = :steady }
  if rng.chance(0.4) { it.bloom.second = :steady }
  it
}

test "the chance is the lowest that real seeds give, of all the ways to match the pairs" (
  seed: Int,
) {
  var rng = random.new(seed)
  mothers = List.filled_by(1 + rng.below(2), _ => promising(edit rng))
  fathers = List.filled_by(1 + rng.below(2), _ => promising(edit rng))
  prize = Rosette.all[rng.below(2)]
  counts =
    mixtures(mothers).flat_map(one => mixtures(fathers).map(it => grown_winners(prize, one, it)))
  lowest = counts.min() else panic("there's a match")
  expected: Odds = if counts.max() == 0 {
    :no_chance
  } else if lowest == 0 {
    :not_known
  } else if counts.size == 1 {
    :exactly(lowest)
  } else {
    :at_least(lowest)
  }

  expect of_winning(prize, known_as(mothers), known_as(fathers)) == expected
}

test "no true chance contradicts the one that's deduced" (seed: Int) {
  var rng = random.new(seed)
  it = pedigree(12, 8, 1 + rng.below(2), edit rng)
  known = deduction.known(it)
  for prize in Rosette.all {
    for one in 0..12 {
      other = rng.below(12)
      truth = grown_winners(prize, hidden_genes(it, one), hidden_genes(it, other))
      match of_winning(prize, known[one], known[other]) {
        :no_chance => expect truth == 0
        :not_known => {}
        :at_least(lowest) => expect 0 < lowest <= truth
        :exactly(count) => expect count == truth
      }
    }
  }
}
