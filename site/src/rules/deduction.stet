// Which genes each family may have, reasoning from the chart and the pedigree as a breeder would.
import ./chart { Row }
import ./garden { Garden, Parents }
import ./genes { Charm, Genes, Pair, Response }
import ./plant { FamilyId }
import ./stations { Station }

// Some of the 21 pairs of genes that a family could have for one charm.
pub type Pairs = List<Pair<Response>>

const genes_in_order: List<Response> = [
  :steady, :follows(:cold), :follows(:warmth), :follows(:fog), :follows(:sun), :absent,
]

// Each pair is here once, with its two genes in that order.
const all_pairs: Pairs = List.filled_by(genes_in_order.size, at => at).flat_map(at => {
  genes_in_order[at..].map(second => Pair { first: genes_in_order[at], second })
})

// The pairs that remain for each of a family's charms.
pub data Known { cushion: Pairs, silver: Pairs, frill: Pairs, bloom: Pairs }
  where cushion.size > 0 and silver.size > 0 and frill.size > 0 and bloom.size > 0

pub fn Known.pairs(self, charm: Charm) -> read Pairs {
  match charm {
    :cushion => @cushion
    :silver => @silver
    :frill => @frill
    :bloom => @bloom
  }
}

// This plant's pair remains for every charm, whichever way round its two genes are.
pub spec fn Known.allows(self, plant: Genes) -> Bool {
  every charm: Charm { is_among(plant.pair(charm), @pairs(charm)) }
}

pub spec fn is_among(pair: Pair<Response>, pairs: Pairs) -> Bool {
  any it in pairs { is_same(it, pair) }
}

pub spec fn is_same(one: Pair<Response>, other: Pair<Response>) -> Bool {
  one == other or (one.first == other.second and one.second == other.first)
}

// All that a deduction goes by, for one family.
data Clue { row: Row, parents: Parents? }

fn clues(of: Garden) -> List<Clue> {
  claim result.size == of.families.size
  claim every id, it in result {
    it.row == chart.row(of, id) and it.parents == of.families[id].parents
  }

  List.filled_by(of.families.size, family => {
    Clue { row: chart.row(of, family), parents: of.families[family].parents }
  })
}

// What's known of each family, lost ones too, by its id.
pub fn known(of: Garden) -> List<Known> {
  claim result.size == of.families.size
  claim every charm: Charm {
    every id, it in result { it.pairs(charm) == remaining(clues(of), charm)[id] }
  }

  // A family's true genes are never struck out.
  claim every id, it in result { it.allows(of.genes_of(id)) }
  claim never panics

  seen = clues(of)
  (cushion, silver) = (remaining(seen, :cushion), remaining(seen, :silver))
  (frill, bloom) = (remaining(seen, :frill), remaining(seen, :bloom))
  proof truth_remains(of, seen, :cushion, cushion)
  proof truth_remains(of, seen, :silver, silver)
  proof truth_remains(of, seen, :frill, frill)
  proof truth_remains(of, seen, :bloom, bloom)
  List.filled_by(seen.size, id => {
    Known { cushion: cushion[id], silver: silver[id], frill: frill[id], bloom: bloom[id] }
  })
}

// None of the three rules strikes out any of these pairs.
spec fn nothing_goes(left: [Pairs], seen: [Clue], charm: Charm) -> Bool {
  fits_the_chart(left, seen, charm)
    and (every id, clue in seen {
      if clue.parents is some(parents) {
        are_kin(left[id], left[parents.mother], left[parents.father])
      }
    })
}

spec fn fits_the_chart(left: [Pairs], seen: [Clue], charm: Charm) -> Bool {
  left.size == seen.size
    and (every id, clue in seen {
      every pair in left[id] { all_pairs.has(pair) and agrees(pair, clue.row, charm) }
    })
}

spec fn are_kin(seeds: Pairs, hers: Pairs, his: Pairs) -> Bool {
  (every seed in seeds { could_give(hers, his, seed) })
    and (every pair in hers { could_bear(pair, his, seeds) })
    and (every pair in his { could_bear(pair, hers, seeds) })
}

pub spec fn could_give(hers: Pairs, his: Pairs, seed: Pair<Response>) -> Bool {
  any one in hers {
    any other in his { takes_one_from_each(seed, one, other) }
  }
}

spec fn could_bear(pair: Pair<Response>, mates: Pairs, seeds: Pairs) -> Bool {
  any seed in seeds {
    any other in mates { takes_one_from_each(seed, pair, other) }
  }
}

spec fn takes_one_from_each(
  seed: Pair<Response>,
  one: Pair<Response>,
  other: Pair<Response>,
) -> Bool {
  (one.has(seed.first) and other.has(seed.second))
    or (one.has(seed.second) and other.has(seed.first))
}

spec fn is_within(few: [Pairs], many: [Pairs]) -> Bool {
  few.size == many.size
    and (every id, pairs in few {
      every pair in pairs { many[id].has(pair) }
    })
}

// Only what had to go has gone.
spec fn has_all_that_could_stay(left: [Pairs], seen: [Clue], charm: Charm) -> Bool {
  every other: List<Pairs> {
    if nothing_goes(other, seen, charm) { is_within(other, left) }
  }
}

spec fn is_a_pedigree(seen: [Clue]) -> Bool {
  every id, clue in seen {
    if clue.parents is some(parents) { parents.mother < id and parents.father < id }
  }
}

// Strikes out pairs until nothing more goes. News can take a pass to cross each generation, so a
// pass looks only at the seedlings that the last one had news for.
fn remaining(seen: [Clue], charm: Charm) -> List<Pairs> {
  proved require is_a_pedigree(seen)
  claim nothing_goes(result, seen, charm)
  claim has_all_that_could_stay(result, seen, charm)
  claim never panics

  var left = seen.map(clue => all_pairs.filter(pair => agrees(pair, clue.row, charm)))
  var has_news = List.filled(seen.size, true)
  while has_news.has(true) {
    invariant has_news.size == seen.size and fits_the_chart(left, seen, charm)
    invariant has_all_that_could_stay(left, seen, charm)
    invariant every id in 0..seen.size { is_settled(id, left, has_news, seen) }

    spec before = left
    var pass = Pass { left, is_narrowed: List.filled(seen.size, false) }
    for seedling, clue in seen {
      // No pair goes that could have stayed, and the seedlings so far are done with until there's
      // news.
      invariant pass.is_narrowed.size == seen.size and fits_the_chart(pass.left, seen, charm)
      invariant has_all_that_could_stay(pass.left, seen, charm)
      invariant every id in 0..seen.size { pass.is_narrowed[id] or pass.left[id] == before[id] }
      invariant every id in 0..seedling { is_settled(id, pass.left, pass.is_narrowed, seen) }

      parents = clue.parents else continue
      if has_news[seedling] or has_news[parents.mother] or has_news[parents.father] {
        pass.narrow(seedling, parents)
      }
    }

    left = take pass.left
    has_news = take pass.is_narrowed
  }

  left
}

// Unless there's news of a seedling or its parents, they have nothing more to tell each other.
spec fn is_settled(id: Int, left: [Pairs], has_news: [Bool], seen: [Clue]) -> Bool {
  if seen[id].parents is some(parents) {
    has_news[id]
      or has_news[parents.mother]
      or has_news[parents.father]
      or are_kin(left[id], left[parents.mother], left[parents.father])
  }
}

fn agrees(pair: Pair<Response>, row: Row, charm: Charm) -> Bool {
  claim result == (every station: Station {
    if row.at(station) is some(form) {
      form.shows(charm) == (genes.brings(pair.first, station) or genes.brings(pair.second, station))
    }
  })

  Station.all.all(station => {
    form = row.at(station) else return true
    form.shows(charm) == genes.shows_at(pair, station)
  })
}

// One sweep through the seedlings, for one charm. By each family's id, it has the pairs that are
// left, and whether this sweep has struck any out, which is the news for the next one.
type Pass { left: List<Pairs>, is_narrowed: List<Bool> }

// Only this family's pairs have changed, and it's marked if they have.
spec fn Pass.follows(self, before: Pass, family: FamilyId) -> Bool {
  @left.size == before.left.size
    and @is_narrowed.size == before.is_narrowed.size
    and (every id in 0..@left.size {
      (id == family and @is_narrowed[id])
        or (@left[id] == before.left[id] and @is_narrowed[id] == before.is_narrowed[id])
    })
}

// Lets a seedling and its two parents each tell of the others.
fn Pass.narrow(edit self, seedling: FamilyId, parents: Parents) {
  proved require max(parents.mother, parents.father) < seedling < @left.size == @is_narrowed.size
  claim is_within(@left, old @left) and @is_narrowed.size == @left.size
  claim every id in 0..@left.size {
    @is_narrowed[id] or (@left[id] == old @left[id] and not old @is_narrowed[id])
  }

  claim @is_narrowed[seedling]
    or @is_narrowed[parents.mother]
    or @is_narrowed[parents.father]
    or are_kin(@left[seedling], @left[parents.mother], @left[parents.father])
  claim every other: List<Pairs> {
    if is_within(other, old @left)
        and are_kin(other[seedling], other[parents.mother], other[parents.father]) {
      is_within(other, @left)
    }
  }

  @narrow_seedling(seedling, parents)
  @narrow_parent(parents.mother, seedling, parents.father)
  @narrow_parent(parents.father, seedling, parents.mother)
}

fn Pass.narrow_seedling(edit self, seedling: FamilyId, parents: Parents) {
  proved require max(seedling, max(parents.mother, parents.father))
    < @left.size
    == @is_narrowed.size
  claim @follows(old self, seedling)
  claim every pair: Pair<Response> {
    @left[seedling].has(pair)
      == old (@left[seedling].has(pair)
        and could_give(@left[parents.mother], @left[parents.father], pair))
  }

  claim every other: List<Pairs> {
    if is_within(other, old @left)
        and (every seed in other[seedling] {
          could_give(other[parents.mother], other[parents.father], seed)
        }) {
      is_within(other, @left)
    }
  }

  (hers, his) = (offered(@left[parents.mother]), offered(@left[parents.father]))
  @keep(seedling, @left[seedling].filter(it => {
    (hers.has(it.first) and his.has(it.second)) or (hers.has(it.second) and his.has(it.first))
  }))
}

fn Pass.narrow_parent(edit self, parent: FamilyId, seedling: FamilyId, mate: FamilyId) {
  proved require max(parent, max(seedling, mate)) < @left.size == @is_narrowed.size
  claim @follows(old self, parent)
  claim every pair: Pair<Response> {
    @left[parent].has(pair)
      == old (@left[parent].has(pair) and could_bear(pair, @left[mate], @left[seedling]))
  }

  claim every other: List<Pairs> {
    if is_within(other, old @left)
        and (every pair in other[parent] { could_bear(pair, other[mate], other[seedling]) }) {
      is_within(other, @left)
    }
  }

  others = offered(@left[mate])
  wanted = genes_in_order.filter(gene => {
    @left[seedling].any(it => {
      (it.first == gene and others.has(it.second)) or (it.second == gene and others.has(it.first))
    })
  })

  @keep(parent, @left[parent].filter(it => wanted.has(it.first) or wanted.has(it.second)))
}

fn Pass.keep(edit self, family: FamilyId, take kept: Pairs) {
  if kept.size < @left[family].size {
    @left[family] = kept
    @is_narrowed[family] = true
  }
}

// The genes that a parent with one of these pairs could hand down.
pub fn offered(pairs: Pairs) -> List<Response> {
  claim every gene: Response {
    result.has(gene) == (any it in pairs { it.has(gene) })
  }

  genes_in_order.filter(gene => pairs.any(it => it.has(gene)))
}

// The genes that a family is sure to have: both, one or neither.
pub fn certain(pairs: Pairs) -> List<Response> {
  claim every gene: Response {
    result.has(gene) == (every it in pairs { it.has(gene) })
  }

  if pairs is [only] { return [only.first, only.second] }
  genes_in_order.filter(gene => pairs.all(it => it.has(gene)))
}

// The true pairs are a set from which nothing goes, so they're among those that remain.
proof fn truth_remains(of: Garden, seen: [Clue], charm: Charm, left: [Pairs]) {
  require seen == clues(of), has_all_that_could_stay(left, seen, charm)
  claim every id in 0..of.families.size { is_among(of.genes_of(id).pair(charm), left[id]) }

  spec truth = List.filled_by(of.families.size, id => as_listed(of.genes_of(id).pair(charm)))
  prove fits_the_chart(truth, seen, charm)
  prove nothing_goes(truth, seen, charm)
  prove is_within(truth, left)
}

spec fn as_listed(pair: Pair<Response>) -> Pairs {
  claim result.size == 1 and all_pairs.has(result[0]) and is_same(result[0], pair)

  if all_pairs.has(pair) { [pair] } else { [Pair { first: pair.second, second: pair.first }] }
}

// The same genes are shown, whatever the untried plantings would show. So is the same forecast,
// which is worked out from them alone.
pub proof fn gives_nothing_away(one: Garden, other: Garden) {
  require garden.look_alike(one, other)
  claim known(one) == known(other)

  chart.gives_nothing_away(one, other)
  prove clues(one) == clues(other)
}
