// The five stops on the line, and the weather at each.
import json { Json }

// How much there is of something, from none at all to as much as there can be.
pub type Level = Int where 0 <= it <= 4

// From this level up, weather counts as strong and a charm counts as showing.
pub const strong = 3

// The stops are in order, from the valley up.
pub table Station | title: Str     | meters: Int | cold: Level | fog: Level | sun: Level {
  orchard         | "Orchard Halt" | 420         | 0           | 1          | 3
  ferns           | "Fern Bridge"  | 980         | 1           | 3          | 1
  meadow          | "Larch Meadow" | 1540        | 2           | 1          | 3
  clouds          | "Cloud Gate"   | 2120        | 3           | 4          | 0
  summit          | "Summit"       | 2760        | 4           | 0          | 4
}

pub Station is Json

// The kinds of weather that a gene can answer to. Warmth is just the lack of cold.
pub type Weather = cold | warmth | fog | sun

pub Weather is Json

pub fn Station.level(self, weather: Weather) -> Level {
  match weather {
    :cold => @cold
    :warmth => 4 - @cold
    :fog => @fog
    :sun => @sun
  }
}

// The next stop on the way to `goal`, or this one if the tram is already there.
pub fn Station.toward(self, goal: Station) -> Station {
  claim (Int(result) - Int(self)).abs() <= 1
  claim (Int(goal) - Int(result)).abs() == max(0, (Int(goal) - Int(self)).abs() - 1)

  Station.all[Int(self) + (Int(goal) - Int(self)).clamp(-1, 1)]
}

expect Station.summit.toward(:orchard) == :clouds
expect Station.orchard.toward(:meadow) == :ferns
expect Station.meadow.toward(:meadow) == :meadow
