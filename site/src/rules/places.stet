// Everywhere that a plant can be. These types are what limits the beds and the tram's load.
import json { Json }
import ./stations { Station }

pub const plots_in_a_bed = 5
pub const pots_on_the_tram = 3

pub type Plot = Int where 0 <= it < plots_in_a_bed
pub type Pot = Int where 0 <= it < pots_on_the_tram

pub type Place = bed(Station, Plot) | pot(Pot)

pub Place is Json

pub const pots: List<Place> = [:pot(0), :pot(1), :pot(2)]

// A bed's plots, from left to right.
pub fn bed_at(station: Station) -> List<Place> {
  claim result.size == 5 and (every plot: Plot { result[plot] == :bed(station, plot) })

  [:bed(station, 0), :bed(station, 1), :bed(station, 2), :bed(station, 3), :bed(station, 4)]
}

// The station whose bed this is in, or none for a pot.
pub fn Place.station(self) -> Station? {
  claim match self {
    :bed(station, _) => result == station
    :pot(_) => result is none
  }

  if self is :bed(station, _) { station } else { none }
}

// What the player knows it by, among its bed's plots or the tram's pots.
pub fn Place.number(self) -> Int {
  match self {
    :bed(_, plot) => plot + 1
    :pot(pot) => pot + 1
  }
}

pub fn Place.is_within_reach(self, tram: Station) -> Bool {
  claim result == not (self is :bed(station, _) and station != tram)

  self is :pot(_) or @station() == tram
}

expect pots.size == pots_on_the_tram and bed_at(:ferns).size == plots_in_a_bed
