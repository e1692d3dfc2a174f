// What a seed of two families could show, going by the pairs of genes that remain for each.
import ./deduction { Known, Pairs, could_give, offered }
import ./garden { Garden }
import ./genes { Charm, Genes, Pair, Response, shows_at }
import ./plant { FamilyId }
import ./stations { Station }

pub type Mark = sure | likely | unknown | ruled_out

// How one charm will do at one stop.
pub fn mark(hers: Pairs, his: Pairs, station: Station) -> Mark {
  spec all_show = every seed: Pair<Response> {
    if could_give(hers, his, seed) { shows_at(seed, station) }
  }

  spec one_shows = any seed: Pair<Response> {
    could_give(hers, his, seed) and shows_at(seed, station)
  }

  spec a_parent_shows =
    (every it in hers { shows_at(it, station) }) or (every it in his { shows_at(it, station) })
  claim match result {
    :sure => all_show
    :ruled_out => not all_show and not one_shows
    :likely => not all_show and one_shows and a_parent_shows
    :unknown => not all_show and one_shows and not a_parent_shows
  }

  claim never panics

  seeds = possible(hers, his)
  if seeds.all(it => shows_at(it, station)) { return :sure }
  if not seeds.any(it => shows_at(it, station)) { return :ruled_out }
  if hers.all(it => shows_at(it, station)) or his.all(it => shows_at(it, station)) {
    :likely
  } else {
    :unknown
  }
}

// The pairs that a possible seed has for one charm.
fn possible(hers: Pairs, his: Pairs) -> Pairs {
  claim every seed in result { could_give(hers, his, seed) }
  claim every seed: Pair<Response> {
    if could_give(hers, his, seed) {
      result.has(seed) or result.has(Pair { first: seed.second, second: seed.first })
    }
  }

  seconds = offered(his)
  seeds = offered(hers).flat_map(first => seconds.map(second => Pair { first, second }))
  prove every first in offered(hers) {
    every second in seconds { seeds.has(Pair { first, second }) }
  }

  seeds
}

pub const sets_of_stops = 1 << Station.all.size

// Some of the five stops, with a bit for each.
pub type Stops = Int where 0 <= it < sets_of_stops

pub const no_stops: Stops = 0
pub const all_stops: Stops = sets_of_stops - 1

pub fn has_stop(stops: Stops, station: Station) -> Bool { (stops >> Int(station)) & 1 == 1 }

// The stops where a plant with this pair goes without the charm.
pub fn gaps(pair: Pair<Response>) -> Stops {
  claim every station: Station { has_stop(result, station) == not shows_at(pair, station) }

  Station.all.sum(station => if shows_at(pair, station) { 0 } else { 1 << Int(station) })
}

pub spec fn can_have(stops: Stops, hers: Pairs, his: Pairs) -> Bool {
  any seed in possible(hers, his) { could_give(hers, his, seed) and gaps(seed) == stops }
}

// Seeds that show a charm at the same stops count as one, which leaves 11 at most.
pub fn possible_gaps(hers: Pairs, his: Pairs) -> List<Stops> {
  claim every seed: Pair<Response> {
    if could_give(hers, his, seed) { result.has(gaps(seed)) }
  }

  claim every it in result { can_have(it, hers, his) }
  claim if hers.size > 0 and his.size > 0 {
    result.has(gaps(Pair { first: hers[0].first, second: his[0].first }))
  }

  Set.of(possible(hers, his).map(it => gaps(it))).keys()
}

// For each charm, it takes one gene from a remaining pair of each parent.
pub spec fn is_possible(seed: Genes, mother: Known, father: Known) -> Bool {
  every charm: Charm {
    could_give(mother.pairs(charm), father.pairs(charm), seed.pair(charm))
  }
}

pub spec fn score(seed: Genes) -> Int {
  claim result
    == lovely_stops(gaps(seed.cushion), gaps(seed.silver), gaps(seed.frill), gaps(seed.bloom))

  Station.all.count(station => seed.form_at(station).is_lovely())
}

// The most stops at which any one possible seed is lovely.
pub fn at_best(mother: Known, father: Known) -> Int {
  claim every seed: Genes {
    if is_possible(seed, mother, father) { score(seed) <= result }
  }

  claim any seed: Genes { is_possible(seed, mother, father) and score(seed) == result }
  claim never panics

  cushions = possible_gaps(mother.cushion, father.cushion)
  silvers = possible_gaps(mother.silver, father.silver)
  frills = possible_gaps(mother.frill, father.frill)
  blooms = possible_gaps(mother.bloom, father.bloom)
  (a, b, c, d) = best_mix(cushions, silvers, frills, blooms)
  proof charms_mix_freely(mother, father, a, b, c, d)
  lovely_stops(a, b, c, d)
}

// Whatever each charm can do by itself, some one seed has all four do.
pub proof fn charms_mix_freely(
  mother: Known,
  father: Known,
  a: Stops,
  b: Stops,
  c: Stops,
  d: Stops,
) {
  require can_have(a, mother.cushion, father.cushion), can_have(b, mother.silver, father.silver)
  require can_have(c, mother.frill, father.frill), can_have(d, mother.bloom, father.bloom)
  claim any seed: Genes {
    is_possible(seed, mother, father)
      and (gaps(seed.cushion), gaps(seed.silver), gaps(seed.frill), gaps(seed.bloom))
        == (a, b, c, d)
  }

  cushion = possible(mother.cushion, father.cushion).first_where(it => gaps(it) == a) else return
  silver = possible(mother.silver, father.silver).first_where(it => gaps(it) == b) else return
  frill = possible(mother.frill, father.frill).first_where(it => gaps(it) == c) else return
  bloom = possible(mother.bloom, father.bloom).first_where(it => gaps(it) == d) else return
  prove is_possible(plant_with(cushion, silver, frill, bloom), mother, father)
}

// Its petals and the breadth of its leaves make no difference here.
pub spec fn plant_with(
  cushion: Pair<Response>,
  silver: Pair<Response>,
  frill: Pair<Response>,
  bloom: Pair<Response>,
) -> Genes {
  Genes {
    cushion,
    silver,
    frill,
    bloom,
    petals: Pair { first: :rose, second: :rose },
    blade: Pair { first: :oval, second: :oval },
  }
}

// One charm's gaps from each list, which between them leave the most stops lovely.
fn best_mix(
  cushions: [Stops],
  silvers: [Stops],
  frills: [Stops],
  blooms: [Stops],
) -> (Stops, Stops, Stops, Stops) {
  require cushions.size > 0 and silvers.size > 0 and frills.size > 0 and blooms.size > 0
  claim cushions.has(result.0)
    and silvers.has(result.1)
    and frills.has(result.2)
    and blooms.has(result.3)
  claim every a in cushions {
    every b in silvers {
      every c in frills {
        every d in blooms {
          lovely_stops(a, b, c, d) <= lovely_stops(result.0, result.1, result.2, result.3)
        }
      }
    }
  }

  claim never panics

  mixes = every_two(every_two(cushions, silvers), every_two(frills, blooms))
  prove every a in cushions {
    every b in silvers {
      every c in frills {
        every d in blooms { mixes.has(((a, b), (c, d))) }
      }
    }
  }

  best =
    mixes.max_by(it => lovely_stops(it.0.0, it.0.1, it.1.0, it.1.1)) else panic("no list is empty")
  (best.0.0, best.0.1, best.1.0, best.1.1)
}

// Each item of one list with each of the other.
fn every_two<T: Equal + Copy>(ones: [T], others: [T]) -> List<(T, T)> {
  claim every one in ones {
    every other in others { result.has((one, other)) }
  }

  claim every it in result { ones.has(it.0) and others.has(it.1) }

  ones.flat_map(one => others.map(other => (one, other)))
}

// A plant is lovely wherever no two of its charms both have a gap.
fn lovely_stops(cushion: Stops, silver: Stops, frill: Stops, bloom: Stops) -> Int {
  plain = (cushion & silver) | (frill & bloom) | ((cushion | silver) & (frill | bloom))
  Station.all.count(station => not has_stop(plain, station))
}

// No seed that two families really give contradicts their forecast.
pub proof fn forecast_is_true(
  of: Garden,
  one: FamilyId,
  other: FamilyId,
  seed: Genes,
  charm: Charm,
  station: Station,
) {
  require one < of.families.size, other < of.families.size
  require genes.is_child(seed, of.genes_of(one), of.genes_of(other))

  spec known = deduction.known(of)
  claim score(seed) <= at_best(known[one], known[other])
  claim match mark(known[one].pairs(charm), known[other].pairs(charm), station) {
    :sure => seed.form_at(station).shows(charm)
    :ruled_out => not seed.form_at(station).shows(charm)
    :likely => of.genes_of(one).bring(charm, station) or of.genes_of(other).bring(charm, station)
    :unknown => true
  }

  seed_is_possible(seed, of.genes_of(one), of.genes_of(other), known[one], known[other])
}

pub proof fn seed_is_possible(seed: Genes, hers: Genes, his: Genes, mother: Known, father: Known) {
  require genes.is_child(seed, hers, his), mother.allows(hers), father.allows(his)
  claim is_possible(seed, mother, father)
}
