// What a plant inherits, and how that and the weather together shape a leaf.
import json { Json }
import ./stations { Level, Station, Weather, strong }

pub table Charm | title: Str {
  cushion       | "Cushion"
  silver        | "Silver"
  frill         | "Frills"
  bloom         | "Flowers"
}

// A plant is lovely when it shows at least this many of the four charms.
pub const charms_to_be_lovely = 3

// A gene isn't a charm, but a way of responding to the weather.
pub type Response = absent | steady | follows(Weather)

pub type Hue = coral | gold | rose | violet | blue
pub type Breadth = narrow | oval | round

// A plant has two of each gene, one from each of its parents.
pub data Pair<T> { first: T, second: T }

pub data Genes {
  cushion: Pair<Response>,
  silver: Pair<Response>,
  frill: Pair<Response>,
  bloom: Pair<Response>,
  petals: Pair<Hue>,
  blade: Pair<Breadth>,
}

pub Genes is Json

// All that can be seen of a leaf. The weather has no say in its petals or its blade.
pub data Form {
  cushion: Level,
  silver: Level,
  frill: Level,
  bloom: Level,
  petals: Pair<Hue>,
  blade: Pair<Breadth>,
}

fn Response.level_at(self, station: Station) -> Level {
  match self {
    :absent => 0
    :steady => 4
    :follows(weather) => station.level(weather)
  }
}

// Of a charm's two genes, the one that responds more strongly decides.
fn stronger(pair: Pair<Response>, station: Station) -> Level {
  max(pair.first.level_at(station), pair.second.level_at(station))
}

// Whether a plant that has this pair of genes for a charm shows it at that station.
pub fn shows_at(pair: Pair<Response>, station: Station) -> Bool {
  claim result == (brings(pair.first, station) or brings(pair.second, station))

  stronger(pair, station) >= strong
}

// The form of every leaf that these genes grow at that station.
pub fn Genes.form_at(self, station: Station) -> Form {
  claim every charm: Charm {
    result.level(charm)
      == max(strength(@pair(charm).first, station), strength(@pair(charm).second, station))
  }

  claim every charm: Charm { result.shows(charm) == @bring(charm, station) }
  claim result.petals == @petals and result.blade == @blade

  Form {
    cushion: stronger(@cushion, station),
    silver: stronger(@silver, station),
    frill: stronger(@frill, station),
    bloom: stronger(@bloom, station),
    petals: @petals,
    blade: @blade,
  }
}

spec fn strength(gene: Response, station: Station) -> Int {
  match gene {
    :absent => 0
    :steady => 4
    :follows(:cold) => station.cold
    :follows(:warmth) => 4 - station.cold
    :follows(:fog) => station.fog
    :follows(:sun) => station.sun
  }
}

// Either gene of the two is enough.
pub spec fn Genes.bring(self, charm: Charm, station: Station) -> Bool {
  brings(@pair(charm).first, station) or brings(@pair(charm).second, station)
}

// The stops are named here, so that a slip in the table of stations can't pass.
pub spec fn brings(gene: Response, station: Station) -> Bool {
  match gene {
    :absent => false
    :steady => true
    :follows(:cold) => station is :clouds | :summit
    :follows(:warmth) => station is :orchard | :ferns
    :follows(:fog) => station is :ferns | :clouds
    :follows(:sun) => station is :orchard | :meadow | :summit
  }
}

pub fn Genes.pair(self, charm: Charm) -> Pair<Response> {
  match charm {
    :cushion => @cushion
    :silver => @silver
    :frill => @frill
    :bloom => @bloom
  }
}

spec fn Form.level(self, charm: Charm) -> Level {
  match charm {
    :cushion => @cushion
    :silver => @silver
    :frill => @frill
    :bloom => @bloom
  }
}

pub fn Form.shows(self, charm: Charm) -> Bool {
  claim result == (@level(charm) >= 3)

  level = match charm {
    :cushion => @cushion
    :silver => @silver
    :frill => @frill
    :bloom => @bloom
  }

  level >= strong
}

pub fn Form.charms(self) -> List<Charm> {
  claim every charm: Charm { result.has(charm) == @shows(charm) }
  claim result.size == Charm.all.count(charm => @shows(charm))

  Charm.all.filter(charm => @shows(charm))
}

pub fn Form.is_lovely(self) -> Bool {
  claim result == ([@cushion, @silver, @frill, @bloom].count(level => level >= 3) >= 3)

  @charms().size >= charms_to_be_lovely
}

// A seed's genes. Each bit of `luck` is the toss of a coin between one parent's two genes.
pub fn cross(mother: Genes, father: Genes, luck: u16) -> Genes {
  claim is_child(result, mother, father)

  Genes {
    cushion: one_from_each(mother.cushion, father.cushion, luck),
    silver: one_from_each(mother.silver, father.silver, luck >> 2),
    frill: one_from_each(mother.frill, father.frill, luck >> 4),
    bloom: one_from_each(mother.bloom, father.bloom, luck >> 6),
    petals: one_from_each(mother.petals, father.petals, luck >> 8),
    blade: one_from_each(mother.blade, father.blade, luck >> 10),
  }
}

fn one_from_each<T: Copy>(mother: Pair<T>, father: Pair<T>, luck: u16) -> Pair<T> {
  Pair {
    first: if luck & 1 == 0 { mother.first } else { mother.second },
    second: if luck & 2 == 0 { father.first } else { father.second },
  }
}

// Of every pair, the child has one gene from its mother and the other from its father.
pub spec fn is_child(child: Genes, mother: Genes, father: Genes) -> Bool {
  is_handed_down(child.cushion, mother.cushion, father.cushion)
    and is_handed_down(child.silver, mother.silver, father.silver)
    and is_handed_down(child.frill, mother.frill, father.frill)
    and is_handed_down(child.bloom, mother.bloom, father.bloom)
    and is_handed_down(child.petals, mother.petals, father.petals)
    and is_handed_down(child.blade, mother.blade, father.blade)
}

spec fn is_handed_down<T: Equal>(child: Pair<T>, mother: Pair<T>, father: Pair<T>) -> Bool {
  (child.first == mother.first or child.first == mother.second)
    and (child.second == father.first or child.second == father.second)
}

pub fn Pair.has<T: Equal>(self, gene: T) -> Bool { @first == gene or @second == gene }

// For each charm, one of the two genes is the mother's and the other is the father's, in either
// order.
pub fn Genes.could_come_from(self, mother: Genes, father: Genes) -> Bool {
  Charm.all.all(charm => {
    (own, hers, his) = (@pair(charm), mother.pair(charm), father.pair(charm))
    (hers.has(own.first) and his.has(own.second)) or (hers.has(own.second) and his.has(own.first))
  })
}
