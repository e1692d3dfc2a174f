// What the player has found out. A row has no genes in it, so nothing that's worked out from one
// can give away a planting that hasn't been tried.
import ./garden { Garden, Trial }
import ./genes { Charm, Form, Genes, Pair, Response }
import ./plant { FamilyId }
import ./stations { Station, Weather, strong }

// How one family looked at each station from the valley up, or none where it hasn't been tried.
pub data Row { key family: FamilyId, cells: List<Form?> } where cells.size == Station.all.size

pub fn row(of: Garden, family: FamilyId) -> Row {
  require family < of.families.size
  claim result.family == family
  claim every station: Station {
    if of.trials.has(Trial { family, station }) {
      result.at(station) == of.genes_of(family).form_at(station)
    } else {
      result.at(station) is none
    }
  }

  Row { family, cells: Station.all.map(station => of.form_seen(family, station)) }
}

// A row for each family that has been tried anywhere, with the oldest first.
pub fn rows(of: Garden) -> List<Row> {
  claim every it in result { it.family < of.families.size and it == row(of, it.family) }
  claim every trial in of.trials {
    any it in result { it.family == trial.family }
  }

  claim every it in result {
    any station: Station { it.at(station) is not none }
  }

  claim every later in 1..result.size { result[later - 1].family < result[later].family }
  claim never panics

  List.filled_by(of.families.size, family => row(of, family)).filter(it => it.tried().size > 0)
}

// The most stops at which any one family has been seen to be lovely.
pub fn hearts(rows: [Row]) -> Int {
  claim every it in rows { it.lovely_stops() <= result }
  claim if rows.is_empty() {
    result == 0
  } else {
    any it in rows { it.lovely_stops() == result }
  }

  rows.map(it => it.lovely_stops()).max() else 0
}

pub fn Row.at(self, station: Station) -> Form? { @cells[Int(station)] }

pub fn Row.tried(self) -> List<Station> {
  claim every station: Station { result.has(station) == (@at(station) is not none) }
  claim result.size == Station.all.count(station => @at(station) is not none)

  Station.all.filter(station => @at(station) is not none)
}

pub fn Row.lovely_stops(self) -> Int {
  claim result == Station.all.count(station => @at(station) is some(form) and form.is_lovely())

  @cells.count(cell => cell is some(form) and form.is_lovely())
}

fn Row.shows(self, charm: Charm, station: Station) -> Bool {
  claim result == (@at(station) is some(form) and form.shows(charm))

  @at(station) is some(form) and form.shows(charm)
}

pub type Rosette = lovely | flawless

// A family that has been seen to be lovely at every stop wins a rosette. It's flawless if it has
// shown every charm at every stop.
pub fn Row.rosette(self) -> Rosette? {
  claim (result is not none)
    == (every station: Station { @at(station) is some(form) and form.is_lovely() })
  claim (result == :flawless) == (every station: Station {
    every charm: Charm { @at(station) is some(form) and form.shows(charm) }
  })

  if Station.all.all(station => Charm.all.all(charm => @shows(charm, station))) { return :flawless }
  if @lovely_stops() == Station.all.size { :lovely } else { none }
}

// What the plantings so far say about one charm. One that `varies` has the kinds of weather that
// could account for it.
pub type Finding = unseen | seen_at_only_stop | holds_so_far | inherited | varies(List<Weather>)

pub fn Row.finding(self, charm: Charm) -> Finding {
  spec seen = Station.all.count(station => @at(station) is some(form) and form.shows(charm))
  spec missed = Station.all.count(station => @is_without(charm, station))
  claim (result is :inherited) == (every station: Station { @shows(charm, station) })
  claim match result {
    :unseen => seen == 0
    :seen_at_only_stop => seen == 1 and missed == 0
    :holds_so_far => 2 <= seen <= 4 and missed == 0
    :inherited => seen == 5
    :varies(_) => seen > 0 and missed > 0
  }

  claim if result is :varies(suspects) {
    every weather: Weather { suspects.has(weather) == @fits(weather, charm) }
  }

  claim never panics

  tried = @tried()
  showing = tried.count(station => @shows(charm, station))
  if showing == 0 { return :unseen }
  if showing == Station.all.size { return :inherited }
  if showing < tried.size {
    return :varies(Weather.all.filter(it => @could_bring(it, charm)))
  }

  if showing == 1 { :seen_at_only_stop } else { :holds_so_far }
}

spec fn Row.is_without(self, charm: Charm, station: Station) -> Bool {
  @at(station) is some(form) and not form.shows(charm)
}

// A gene that followed this weather would explain a planting, and with just one more gene would
// explain them all. That one may be the same.
spec fn Row.fits(self, weather: Weather, charm: Charm) -> Bool {
  (any station: Station {
    genes.brings(:follows(weather), station) and @shows(charm, station)
  }) and Weather.all.any(other => @would_show(charm, weather, other))
}

spec fn Row.would_show(self, charm: Charm, one: Weather, other: Weather) -> Bool {
  Station.all.all(station => {
    if genes.brings(:follows(one), station) or genes.brings(:follows(other), station) {
      not @is_without(charm, station)
    } else {
      not @shows(charm, station)
    }
  })
}

// A plant has only two genes for a charm, so a weather is ruled out if it would take two more.
fn Row.could_bring(self, weather: Weather, charm: Charm) -> Bool {
  claim result == @fits(weather, charm)

  Station.all.any(station => station.level(weather) >= strong and @shows(charm, station))
    and Weather.all.any(other => @comes_just_with(charm, weather, other))
}

// Of the stops that have been tried, the charm has shown just where one of these is strong.
fn Row.comes_just_with(self, charm: Charm, one: Weather, other: Weather) -> Bool {
  claim result == @would_show(charm, one, other)

  Station.all.all(station => {
    is_strong = max(station.level(one), station.level(other)) >= strong
    @at(station) is none or @shows(charm, station) == is_strong
  })
}

// The notes never mislead a player about the genes that they can't see, however few stops have been
// tried.
pub proof fn notes_are_true(of: Garden, family: FamilyId, charm: Charm) {
  require family < of.families.size

  spec hidden = of.genes_of(family)
  spec pair = hidden.pair(charm)
  spec known = row(of, family)
  claim if known.finding(charm) is :inherited {
    every station: Station { hidden.bring(charm, station) }
  }

  // A charm is put down to the altitude only if no gene brings it always. Wherever it's been seen,
  // the weather that really brought it is among those that are named.
  claim if known.finding(charm) is :varies(suspects) {
    pair.first != :steady
      and pair.second != :steady
      and (every station: Station {
        not known.shows(charm, station)
          or (any weather in suspects {
            (pair.first == :follows(weather) or pair.second == :follows(weather))
              and genes.brings(:follows(weather), station)
          })
      })
  }

  // Once all five stops are tried, a weather is named just when the family can hand down a gene for
  // it.
  claim if known.tried().size == 5 and known.finding(charm) is :varies(suspects) {
    every weather: Weather {
      suspects.has(weather) == (pair.first == :follows(weather) or pair.second == :follows(weather))
    }
  }

  // Once all five stops are tried, the charm comes just where the named weather is.
  claim if known.tried().size == 5 and known.finding(charm) is :varies(suspects) {
    every station: Station {
      hidden.bring(charm, station)
        == (any weather in suspects { genes.brings(:follows(weather), station) })
    }
  }

  if known.finding(charm) is :varies(_) {
    prove any station: Station { known.is_without(charm, station) }
    prove pair.first != :steady and pair.second != :steady
    prove every weather: Weather { is_judged_fairly(weather, known, charm, pair) } by {
      weathers_that_fit(weather, known, charm, pair)
    }
  }
}

// A weather that brought the charm is never ruled out, and five plantings rule out all the others.
spec fn is_judged_fairly(weather: Weather, known: Row, charm: Charm, pair: Pair<Response>) -> Bool {
  is_followed = pair.first == :follows(weather) or pair.second == :follows(weather)
  is_seen = any station: Station {
    genes.brings(:follows(weather), station) and known.shows(charm, station)
  }

  (if is_followed and is_seen { known.fits(weather, charm) })
    and (if (every station: Station { known.at(station) is not none }) {
      known.fits(weather, charm) == is_followed
    })
}

proof fn weathers_that_fit(weather: Weather, known: Row, charm: Charm, pair: Pair<Response>) {
  require every station: Station {
    if known.at(station) is some(form) {
      form.shows(charm) == (genes.brings(pair.first, station) or genes.brings(pair.second, station))
    }
  }

  require any station: Station { known.is_without(charm, station) }
  claim is_judged_fairly(weather, known, charm, pair)
}

// The chart is the same, whatever the untried plantings would show. So are the notes, the hearts
// and the rosettes, which are worked out from its rows.
pub proof fn gives_nothing_away(one: Garden, other: Garden) {
  require garden.look_alike(one, other)
  claim every family in 0..one.families.size { row(one, family) == row(other, family) }
  claim rows(one) == rows(other)
}
