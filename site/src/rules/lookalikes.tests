// Gardens that differ only in what the player hasn't tried.
import random { Rng }
import ./garden { Garden, Trial, hidden_genes, with_genes }
import ./genes { Breadth, Charm, Genes, Hue, Pair, Response }
import ./plant { FamilyId }
import ./stations { Station, Weather }

// A garden that the player couldn't tell from this one, though its untried plantings may differ. A
// seed that has never grown can have any genes at all.
pub fn lookalike(of: Garden, edit rng: Rng) -> Garden {
  var other = of
  for family in 0..of.families.size {
    tried = Station.all.filter(station => of.trials.has(Trial { family, station }))
    for _ in 0..30 {
      before = hidden_genes(other, family)
      after = mutant(before, edit rng)
      if tried.all(station => after.form_at(station) == before.form_at(station)) {
        other = with_genes(other, family, after)
      }
    }
  }

  other
}

fn mutant(of: Genes, edit rng: Rng) -> Genes {
  responses = Weather.all.map(it => Response.follows(it)) + [:absent, :steady]
  match rng.below(6) {
    0 => Genes { ..of, cushion: any_two(responses, edit rng) }
    1 => Genes { ..of, silver: any_two(responses, edit rng) }
    2 => Genes { ..of, frill: any_two(responses, edit rng) }
    3 => Genes { ..of, bloom: any_two(responses, edit rng) }
    4 => Genes { ..of, petals: any_two(Hue.all, edit rng) }
    else => Genes { ..of, blade: any_two(Breadth.all, edit rng) }
  }
}

fn any_two<T: Copy>(choices: [T], edit rng: Rng) -> Pair<T> {
  Pair { first: choices[rng.below(choices.size)], second: choices[rng.below(choices.size)] }
}

// How many charms a family would show at this stop in just one of the two gardens.
pub fn surprises(one: Garden, other: Garden, family: FamilyId, station: Station) -> Int {
  (first, second) = (hidden_genes(one, family), hidden_genes(other, family))
  Charm.all.count(it => first.form_at(station).shows(it) != second.form_at(station).shows(it))
}

// A lookalike that will still be one when the tram has waited a day.
pub fn lookalike_until_tomorrow(of: Garden, edit rng: Rng) -> Garden {
  var tomorrow = of, other = of
  tomorrow.pass_day(of.tram)
  swapped = lookalike(tomorrow, edit rng)
  for family in 0..of.families.size {
    other = with_genes(other, family, hidden_genes(swapped, family))
  }

  other
}

test "the proofs about gardens that look alike cover those with other genes" (seed: Int) {
  var rng = random.new(seed)
  other = lookalike(Garden(), edit rng)
  expect other != Garden()
  claim garden.look_alike(Garden(), other)
}
