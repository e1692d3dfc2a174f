// Which plants go when the bed where the tram stands is weeded.
import ./garden { Garden, Trial }
import ./genes { Charm }
import ./places { Place, Plot }
import ./plant { FamilyId }

// Their plots, from the lowest number up.
pub fn weeds(of: Garden) -> List<Place> {
  claim every place: Place { result.has(place) == should_go(of, place) }
  claim is_in_order(result)
  claim every family in 0..5 {
    any place, it in of.plants { it.family == family and not result.has(place) }
  }

  claim never panics

  prove every family in 0..5 {
    any place, it in of.plants { it.family == family and not should_go(of, place) }
  } by {
    keeps_a_wild_plant(of, family)
  }

  places.bed_at(of.tram).filter(place => is_plain(of, place) and may_be_thrown_away(of, place))
}

// It goes by the chart. Taking a plant that's untried here, or leaving only a lovely one, would
// give its planting away.
fn is_plain(of: Garden, place: Place) -> Bool {
  claim result
    == (of.plants.get(place) is some(it)
      and of.trials.has(Trial { family: it.family, station: of.tram })
      and not is_lovely_here(of, it.family))

  it = of.plants.get(place) else return false
  of.form_seen(it.family, of.tram) is some(form) and not form.is_lovely()
}

// A wild family that has no plant outside this bed keeps its last one in it.
fn may_be_thrown_away(of: Garden, place: Place) -> Bool {
  claim result
    == (of.plants.get(place) is some(it)
      and (it.family >= 5
        or (any other, kin in of.plants {
          kin.family == it.family
            and not (other.station() == of.tram and other.number() <= place.number())
        })))

  family = (of.plants.get(place) else return false).family
  of.is_bred(family) or of.places_of(family).any(other => {
    other.station() != of.tram or other.number() > place.number()
  })
}

pub spec fn should_go(of: Garden, place: Place) -> Bool {
  place is :bed(station, plot)
    and station == of.tram
    and of.plants.get(place) is some(it)
    and of.trials.has(Trial { family: it.family, station })
    and not is_lovely_here(of, it.family)
    and (it.family >= 5
      or (any other, kin in of.plants {
        kin.family == it.family
          and not (other is :bed(there, beside) and there == station and beside <= plot)
      }))
}

// This is the truth, whether or not it's in the chart.
pub spec fn is_lovely_here(of: Garden, family: FamilyId) -> Bool {
  Charm.all.count(charm => of.genes_of(family).bring(charm, of.tram)) >= 3
}

pub spec fn is_in_order(plots: [Place]) -> Bool {
  every later in 0..plots.size {
    every earlier in 0..later { plots[earlier].number() < plots[later].number() }
  }
}

// The families that weeding would leave with no plant, with the newest first.
pub fn families_lost(of: Garden) -> List<FamilyId> {
  claim every family: FamilyId { result.has(family) == would_lose(of, family) }
  claim never panics

  going = weeds(of)
  of.living()
    .filter(family => of.plants.all((place, it) => it.family != family or going.has(place)))
}

pub spec fn would_lose(of: Garden, family: FamilyId) -> Bool {
  (any _, it in of.plants { it.family == family })
    and (every place, it in of.plants { it.family != family or should_go(of, place) })
}

// Either the family has a plant outside this bed, or one of its plots here is the highest.
proof fn keeps_a_wild_plant(of: Garden, family: FamilyId) {
  require family < 5
  claim any place, it in of.plants { it.family == family and not should_go(of, place) }

  prove of.families[family].parents is none

  match places.bed_at(of.tram).last_where(place => of.plants.get(place)?.family == family) {
    some(highest) => { prove not should_go(of, highest) or is_elsewhere(of, family) }
    none => { prove is_elsewhere(of, family) }
  }
}

spec fn is_elsewhere(of: Garden, family: FamilyId) -> Bool {
  any place, it in of.plants { it.family == family and place.station() != of.tram }
}

// The same plants go, whatever the untried plantings would show.
pub proof fn gives_nothing_away(one: Garden, other: Garden) {
  require garden.look_alike(one, other)
  claim every place: Place { weeds(one).has(place) == weeds(other).has(place) }
  claim every family: FamilyId {
    families_lost(one).has(family) == families_lost(other).has(family)
  }

  prove every place: Place { should_go(one, place) == should_go(other, place) }
}

// Equal gardens may list their plants in different orders, which makes no difference to what's
// lost.
pub proof fn ignores_order(one: Garden, other: Garden) {
  require one == other
  claim every family: FamilyId { would_lose(one, family) == would_lose(other, family) }

  prove one.tram == other.tram and one.families == other.families
  prove every place: Place { one.plants.get(place) == other.plants.get(place) }
  prove every trial: Trial { one.trials.has(trial) == other.trials.has(trial) }
  prove every place: Place { should_go(one, place) == should_go(other, place) }
}
