// What a seed's chance of a prize really is. Only claims use this, and odds.stet is held to it.
import ./chart { Rosette }
import ./deduction { Known }
import ./genes { Charm, Genes, Pair, Response }
import ./stations { Station }

pub spec fn wins(seed: Genes, prize: Rosette) -> Bool {
  opaque

  every station: Station {
    match prize {
      :lovely => seed.form_at(station).is_lovely()
      :flawless => every charm: Charm { seed.form_at(station).shows(charm) }
    }
  }
}

// The true chance: how many of the 256 seeds of these two plants win.
pub spec fn winners(prize: Rosette, mother: Genes, father: Genes) -> Int {
  winners_like(mother, 4, prize, mother, father)
}

// The winners among the seeds that are like this one, but for its first few charms. Each of those
// falls in all four ways.
pub spec fn winners_like(
  seed: Genes,
  charms: Int,
  prize: Rosette,
  mother: Genes,
  father: Genes,
) -> Int {
  require 0 <= charms <= 4
  decreases charms

  if charms == 0 {
    return if wins(seed, prize) { 1 } else { 0 }
  }

  charm = Charm.all[charms - 1]
  (hers, his) = (mother.pair(charm), father.pair(charm))
  winners_like(with_pair(seed, charm, hers.first, his.first), charms - 1, prize, mother, father)
    + winners_like(
      with_pair(seed, charm, hers.first, his.second),
      charms - 1,
      prize,
      mother,
      father,
    )
    + winners_like(
      with_pair(seed, charm, hers.second, his.first),
      charms - 1,
      prize,
      mother,
      father,
    )
    + winners_like(
      with_pair(seed, charm, hers.second, his.second),
      charms - 1,
      prize,
      mother,
      father,
    )
}

pub spec fn with_pair(seed: Genes, charm: Charm, first: Response, second: Response) -> Genes {
  match charm {
    :cushion => Genes { ..seed, cushion: Pair { first, second } }
    :silver => Genes { ..seed, silver: Pair { first, second } }
    :frill => Genes { ..seed, frill: Pair { first, second } }
    :bloom => Genes { ..seed, bloom: Pair { first, second } }
  }
}

// Some of the parents' remaining pairs give that many winners, and none give fewer.
pub spec fn is_lowest(count: Int, prize: Rosette, mother: Known, father: Known) -> Bool {
  (any one: Genes, other: Genes {
    mother.allows(one) and father.allows(other) and winners(prize, one, other) == count
  })
    and (every one: Genes, other: Genes {
      if mother.allows(one) and father.allows(other) { winners(prize, one, other) >= count }
    })
}
