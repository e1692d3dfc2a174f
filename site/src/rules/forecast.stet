// What a seed of two families could show, going by the pairs of genes that remain for each.
import ./deduction { Known, Pairs, offered }
import ./genes { Charm, Pair, Response, shows_at }
import ./stations { Station }

pub type Mark = sure | likely | unknown | ruled_out

// How one charm will do at one stop.
pub fn mark(hers: Pairs, his: Pairs, station: Station) -> Mark {
  seeds = possible(hers, his)
  if seeds.all(it => shows_at(it, station)) { return :sure }
  if not seeds.any(it => shows_at(it, station)) { return :ruled_out }
  if hers.all(it => shows_at(it, station)) or his.all(it => shows_at(it, station)) {
    :likely
  } else {
    :unknown
  }
}

// The pairs that a possible seed has for one charm.
fn possible(hers: Pairs, his: Pairs) -> Pairs {
  seconds = offered(his)
  offered(hers).flat_map(first => seconds.map(second => Pair { first, second }))
}

// Some of the five stops, with a bit for each.
pub type Stops = Int where 0 <= it < 32

// The stops where a plant with this pair goes without the charm.
pub fn gaps(pair: Pair<Response>) -> Stops {
  Station.all.sum(station => if shows_at(pair, station) { 0 } else { 1 << Int(station) })
}

// Seeds that show a charm at the same stops count as one, which leaves 11 at most.
pub fn possible_gaps(hers: Pairs, his: Pairs) -> Set<Stops> {
  Set.of(possible(hers, his).map(it => gaps(it)))
}

// The most stops at which any one possible seed is lovely.
pub fn at_best(mother: Known, father: Known) -> Int {
  cushions = possible_gaps(mother.cushion, father.cushion)
  silvers = possible_gaps(mother.silver, father.silver)
  frills = possible_gaps(mother.frill, father.frill)
  blooms = possible_gaps(mother.bloom, father.bloom)
  var best = 0
  for cushion in cushions {
    for silver in silvers {
      for frill in frills {
        for bloom in blooms {
          best = max(best, lovely_stops(cushion, silver, frill, bloom))
        }
      }
    }
  }

  best
}

// A plant is lovely wherever no two of its charms both have a gap.
fn lovely_stops(cushion: Stops, silver: Stops, frill: Stops, bloom: Stops) -> Int {
  plain = (cushion & silver) | (frill & bloom) | ((cushion | silver) & (frill | bloom))
  Station.all.count(station => (plain >> Int(station)) & 1 == 0)
}
