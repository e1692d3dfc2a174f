// Gardens that differ only in what the player hasn't tried.
import random { Rng }
import ./garden { Garden, Trial, hidden_genes, with_all_genes }
import ./genes { Breadth, Charm, Genes, Hue, Pair, Response }
import ./plant { FamilyId }
import ./stations { Station, Weather }

// A garden that the player couldn't tell from this one, though its untried plantings may differ. A
// seed that has never grown can have any genes that its parents could give.
pub fn lookalike(of: Garden, edit rng: Rng) -> Garden {
  var others = all_genes(of)
  for _ in 0..30 {
    for family, it in of.families {
      before = others[family]
      donor = match it.parents {
        some(parents) =>
          genes.cross(others[parents.mother], others[parents.father], u16.wrap(rng.next()))
        none => any_genes(edit rng)
      }

      others[family] = mutant(before, donor, edit rng)
      tried = Station.all.filter(station => of.trials.has(Trial { family, station }))
      looks_the_same = tried.all(stop => others[family].form_at(stop) == before.form_at(stop))
      if not looks_the_same or not fit_the_pedigree(others, of) { others[family] = before }
    }
  }

  with_all_genes(of, others)
}

fn all_genes(of: Garden) -> List<Genes> {
  List.filled_by(of.families.size, family => hidden_genes(of, family))
}

fn fit_the_pedigree(others: [Genes], of: Garden) -> Bool {
  for family, it in of.families {
    parents = it.parents else continue
    if not others[family].could_come_from(others[parents.mother], others[parents.father]) {
      return false
    }
  }

  true
}

// One pair of genes is the donor's.
fn mutant(of: Genes, donor: Genes, edit rng: Rng) -> Genes {
  match rng.below(6) {
    0 => Genes { ..of, cushion: donor.cushion }
    1 => Genes { ..of, silver: donor.silver }
    2 => Genes { ..of, frill: donor.frill }
    3 => Genes { ..of, bloom: donor.bloom }
    4 => Genes { ..of, petals: donor.petals }
    else => Genes { ..of, blade: donor.blade }
  }
}

pub fn any_genes(edit rng: Rng) -> Genes {
  responses = Weather.all.map(it => Response.follows(it)) + [:absent, :steady]
  Genes {
    cushion: any_two(responses, edit rng),
    silver: any_two(responses, edit rng),
    frill: any_two(responses, edit rng),
    bloom: any_two(responses, edit rng),
    petals: any_two(Hue.all, edit rng),
    blade: any_two(Breadth.all, edit rng),
  }
}

fn any_two<T: Copy>(choices: [T], edit rng: Rng) -> Pair<T> {
  Pair { first: choices[rng.below(choices.size)], second: choices[rng.below(choices.size)] }
}

// How many charms a family would show at this stop in just one of the two gardens.
pub fn surprises(one: Garden, other: Garden, family: FamilyId, station: Station) -> Int {
  (first, second) = (hidden_genes(one, family), hidden_genes(other, family))
  Charm.all.count(it => first.form_at(station).shows(it) != second.form_at(station).shows(it))
}

// A lookalike that will still be one when the tram has waited a day.
pub fn lookalike_until_tomorrow(of: Garden, edit rng: Rng) -> Garden {
  var tomorrow = of
  tomorrow.pass_day(of.tram)
  with_all_genes(of, all_genes(lookalike(tomorrow, edit rng)))
}

test "the proofs about gardens that look alike cover those with other genes" (seed: Int) {
  var rng = random.new(seed)
  other = lookalike(Garden(), edit rng)
  expect other != Garden()
  claim garden.look_alike(Garden(), other)
}
