import random
import ./garden { Trial, hidden_genes, with_all_genes }
import ./lookalikes { any_genes, lookalike }
import ./stations { Weather }
import ./wandering
import ./wild { ghost, moon }

// A garden of that many families, whose wild ones have any genes at all. Each seedling's parents
// are from among the `reach` families before it, and about one planting in `rarity` is on record.
pub fn pedigree(size: Int, reach: Int, rarity: Int, edit rng: random.Rng) -> Garden {
  var it = with_all_genes(Garden(), List.filled_by(5, _ => any_genes(edit rng)))
  for id in 5..size {
    (mother, father) = (id - 1 - rng.below(min(id, reach)), id - 1 - rng.below(min(id, reach)))
    it = garden.with_lost_seedling(it, Parents { mother, father }, u16.wrap(rng.next()))
  }

  for family in 0..size {
    for station in Station.all {
      if rng.below(rarity) == 0 { it = garden.with_trial(it, Trial { family, station }) }
    }
  }

  it
}

// The model follows README.md's "Planning a cross" word for word, and shares nothing with the code.
table Gene | stops: Str {
  always   | "xxxxx"
  cold     | "...xx"
  warmth   | "xx..."
  fog      | ".x.x."
  sun      | "x.x.x"
  absent   | "....."
}

fn gene(response: Response) -> Gene {
  match response {
    :steady => :always
    :absent => :absent
    :follows(weather) => Gene.from_name(weather.name) else panic("each weather has its gene")
  }
}

fn could_give(one: (Gene, Gene), other: (Gene, Gene), seed: (Gene, Gene)) -> Bool {
  [one.0, one.1].any(a => [other.0, other.1].any(b => seed == (a, b) or seed == (b, a)))
}

fn is_struck(pair: (Gene, Gene), id: Int, left: [List<(Gene, Gene)>], of: Garden) -> Bool {
  if of.families[id].parents is some(parents) {
    (mothers, fathers) = (left[parents.mother], left[parents.father])
    if not mothers.any(one => fathers.any(other => could_give(one, other, pair))) { return true }
  }

  for seedling, it in of.families {
    parents = it.parents else continue
    for (parent, mate) in [(parents.mother, parents.father), (parents.father, parents.mother)] {
      if parent != id { continue }
      if not left[seedling].any(seed => left[mate].any(other => could_give(pair, other, seed))) {
        return true
      }
    }
  }

  false
}

fn model(of: Garden, charm: Charm) -> List<List<(Gene, Gene)>> {
  pairs = Gene.all.flat_map(a => Gene.all[Int(a)..].map(b => (a, b)))
  var left = List.filled_by(of.families.size, id => {
    pairs.filter(((a, b)) => {
      Station.all.all(stop => {
        shows = a.stops[Int(stop)] == 'x' or b.stops[Int(stop)] == 'x'
        of.form_seen(id, stop).map(form => form.shows(charm)) != not shows
      })
    })
  })

  loop {
    next = List.filled_by(left.size, id => left[id].filter(it => not is_struck(it, id, left, of)))
    if next == left { return left }
    left = next
  }
}

fn expect_to_match_the_model(of: Garden) {
  found = known(of)
  for charm in Charm.all {
    expect found.map(it => it.pairs(charm).map(pair => (gene(pair.first), gene(pair.second))))
      == model(of, charm)
  }
}

expect all_pairs.size == 21

test "the pairs that remain are the model's, in any pedigree" (seed: Int) {
  var rng = random.new(seed)
  expect_to_match_the_model(pedigree(14, 1 + rng.below(8), 1 + rng.below(6), edit rng))
}

test "the pairs that remain are the model's, at the end of a game" {
  expect_to_match_the_model(wandering.gardens(each(0..12)).last() else Garden())
}

test "a family's true genes remain, and no hidden gene changes what does" (seed: Int) {
  var rng = random.new(seed)
  it = pedigree(12, 1 + rng.below(8), 2 + rng.below(6), edit rng)
  found = known(it)
  expect known(lookalike(it, edit rng)) == found
  for family, remains in found {
    for charm in Charm.all {
      truth = hidden_genes(it, family).pair(charm)
      swapped = Pair { first: truth.second, second: truth.first }
      expect remains.pairs(charm).has(truth) or remains.pairs(charm).has(swapped)
    }
  }
}

// Moon Cushion has been crossed with Ghost Velvet, then their seed with Ghost Velvet, and so on. Of
// them all, only Ghost Velvet and the last have been tried everywhere.
pub fn backcrosses(generations: Int) -> Garden {
  var it = Garden()
  for mother in moon..moon + generations {
    it = garden.with_lost_seedling(it, Parents { mother, father: ghost }, 0)
  }

  for station in Station.all {
    for family in [ghost, moon + generations] {
      it = garden.with_trial(it, Trial { family, station })
    }
  }

  it
}

test "a planting tells of a forebear 300 generations back" {
  expect certain(known(Garden())[moon].bloom) == []
  expect certain(known(backcrosses(300))[moon].bloom) == [:follows(:sun)]
}
