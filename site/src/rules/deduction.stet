// Which genes each family may have, reasoning from the chart and the pedigree as a breeder would.
import ./chart { Row }
import ./garden { Garden, Parents }
import ./genes { Charm, Genes, Pair, Response }
import ./plant { FamilyId }
import ./stations { Station }

// Some of the 21 pairs of genes that a family could have for one charm.
pub type Pairs = List<Pair<Response>>

const genes_in_order: List<Response> = [
  :steady, :follows(:cold), :follows(:warmth), :follows(:fog), :follows(:sun), :absent,
]

// Each pair is here once, with its two genes in that order.
const all_pairs: Pairs = List.filled_by(genes_in_order.size, at => at).flat_map(at => {
  genes_in_order[at..].map(second => Pair { first: genes_in_order[at], second })
})

// The pairs that remain for each of a family's charms.
pub data Known { cushion: Pairs, silver: Pairs, frill: Pairs, bloom: Pairs }

pub fn Known.pairs(self, charm: Charm) -> read Pairs {
  match charm {
    :cushion => @cushion
    :silver => @silver
    :frill => @frill
    :bloom => @bloom
  }
}

// All that a deduction goes by, for one family.
data Clue { row: Row, parents: Parents? }

fn clues(of: Garden) -> List<Clue> {
  List.filled_by(of.families.size, family => {
    Clue { row: chart.row(of, family), parents: of.families[family].parents }
  })
}

// What's known of each family, lost ones too, by its id.
pub fn known(of: Garden) -> List<Known> {
  seen = clues(of)
  (cushion, silver) = (remaining(seen, :cushion), remaining(seen, :silver))
  (frill, bloom) = (remaining(seen, :frill), remaining(seen, :bloom))
  List.filled_by(seen.size, id => {
    Known { cushion: cushion[id], silver: silver[id], frill: frill[id], bloom: bloom[id] }
  })
}

// Strikes out pairs until nothing more goes. News can take a pass to cross each generation, so a
// pass looks only at the seedlings that the last one had news for.
fn remaining(seen: [Clue], charm: Charm) -> List<Pairs> {
  var left = seen.map(clue => all_pairs.filter(pair => agrees(pair, clue.row, charm)))
  var has_news = List.filled(seen.size, true)
  while has_news.has(true) {
    var pass = Pass { left, is_narrowed: List.filled(seen.size, false) }
    for seedling, clue in seen {
      parents = clue.parents else continue
      if has_news[seedling] or has_news[parents.mother] or has_news[parents.father] {
        pass.narrow_seedling(seedling, parents)
        pass.narrow_parent(parents.mother, seedling, parents.father)
        pass.narrow_parent(parents.father, seedling, parents.mother)
      }
    }

    left = take pass.left
    has_news = take pass.is_narrowed
  }

  left
}

fn agrees(pair: Pair<Response>, row: Row, charm: Charm) -> Bool {
  Station.all.all(station => {
    form = row.at(station) else return true
    form.shows(charm) == genes.shows_at(pair, station)
  })
}

type Pass { left: List<Pairs>, is_narrowed: List<Bool> }

fn Pass.narrow_seedling(edit self, seedling: FamilyId, parents: Parents) {
  (hers, his) = (offered(@left[parents.mother]), offered(@left[parents.father]))
  @keep(seedling, @left[seedling].filter(it => {
    (hers.has(it.first) and his.has(it.second)) or (hers.has(it.second) and his.has(it.first))
  }))
}

fn Pass.narrow_parent(edit self, parent: FamilyId, seedling: FamilyId, mate: FamilyId) {
  others = offered(@left[mate])
  wanted = genes_in_order.filter(gene => {
    @left[seedling].any(it => {
      (it.first == gene and others.has(it.second)) or (it.second == gene and others.has(it.first))
    })
  })

  @keep(parent, @left[parent].filter(it => wanted.has(it.first) or wanted.has(it.second)))
}

fn Pass.keep(edit self, family: FamilyId, take kept: Pairs) {
  if kept.size < @left[family].size {
    @left[family] = kept
    @is_narrowed[family] = true
  }
}

// The genes that a parent with one of these pairs could hand down.
pub fn offered(pairs: Pairs) -> List<Response> {
  genes_in_order.filter(gene => pairs.any(it => it.has(gene)))
}

// The genes that a family is sure to have: both, one or neither.
pub fn certain(pairs: Pairs) -> List<Response> {
  if pairs is [only] { return [only.first, only.second] }
  genes_in_order.filter(gene => pairs.all(it => it.has(gene)))
}
