// The five wild plants, one from each stop, that every garden begins with.
//
// They're chosen so that neither they nor their children are lovely everywhere, but some of their
// grandchildren are. The showiest of them owes the most to its altitude.
import ./genes { Breadth, Genes, Hue, Pair, Response }
import ./stations { Station }

pub table name(home: Station) -> Str {
  :orchard => "Orchard Star"
  :ferns   => "Maiden Lace"
  :meadow  => "Meadow Button"
  :clouds  => "Ghost Velvet"
  :summit  => "Moon Cushion"
}

fn both<T: Copy>(gene: T) -> Pair<T> { Pair { first: gene, second: gene } }

fn plain(petals: Hue, blade: Breadth) -> Genes {
  absent = both(Response.absent)
  Genes {
    cushion: absent,
    silver: absent,
    frill: absent,
    bloom: absent,
    petals: both(petals),
    blade: both(blade),
  }
}

pub fn genes_of(home: Station) -> Genes {
  match home {
    :orchard => Genes {
      ..plain(:gold, :oval),
      bloom: both(Response.steady),
      frill: Pair { first: :follows(:warmth), second: :absent },
    }
    :ferns => Genes {
      ..plain(:violet, :narrow),
      frill: both(Response.steady),
      bloom: both(Response.follows(:warmth)),
    }
    :meadow => Genes {
      ..plain(:blue, :round),
      cushion: both(Response.steady),
      silver: both(Response.follows(:sun)),
    }
    :clouds => Genes {
      ..plain(:coral, :round),
      silver: both(Response.follows(:fog)),
      frill: Pair { first: :follows(:cold), second: :follows(:fog) },
    }
    :summit => Genes {
      ..plain(:rose, :oval),
      cushion: both(Response.follows(:cold)),
      silver: both(Response.follows(:cold)),
      bloom: both(Response.follows(:sun)),
    }
  }
}
