// Which plant the conductor has in hand, and what the buttons do with it.
import widgets/toasts
import ./game { refuse }
import ./rules/places { Place }
import ./rules/weeding
import ./words

var chosen: Place? = none

// What has just been done, for a screen reader.
pub var last_deed = ""

live bed = places.bed_at(game.current.tram)

// At a new stop, the first plant in the bed is selected. But a chosen place stays selected once
// it's empty, so that a second press of a button can't fall on some other plant.
pub live selected: Place? = if @chosen is some(place) and place.is_within_reach(game.current.tram) {
  place
} else {
  first_filled(@bed)
}

// The pot that a press on an empty plot would plant.
pub live next_to_plant: Place? = if @selected is some(:pot(pot))
    and game.current.plants.has(:pot(pot)) {
  Place.pot(pot)
} else {
  first_filled(places.pots)
}

fn first_filled(among: [Place]) -> Place? { among.first_where(it => game.current.plants.has(it)) }

pub fn select(place: Place) { @chosen = place }

pub fn put_down() { @chosen = none }

pub fn take_cutting(from: Place) {
  pot = game.take_cutting(from) catch refusal { return refuse(refusal) }
  @last_deed = words.cutting(game.current, pot)
}

// The other plants in the bed, with which this one might be crossed.
pub fn partners(one: Place) -> List<Place> {
  @bed.filter(other => other != one and game.current.plants.has(other))
}

pub fn cross(one: Place, other: Place) {
  pot = game.cross(one, other) catch refusal { return refuse(refusal) }
  toasts.show(words.seed(game.current, pot))
}

// Losing a whole family can't be undone, so that alone is asked about first.
pub action compost(place: Place) {
  skip if running

  family = (game.current.plants.get(place) else return).family
  name = copy game.current.families[family].name
  if game.current.is_bred(family) and game.current.is_last_of_family(place) {
    if not await game.ask(words.composting_question(name)) { return }
  }

  game.compost(place, family) catch refusal { return refuse(refusal) }
  @chosen = place
  @last_deed = words.composted(name)
}

// As with composting, only the loss of a whole family is asked about.
pub action weed() {
  skip if running

  seen = copy game.current
  lost = weeding.families_lost(seen)
  if not lost.is_empty() {
    if not await game.ask(words.weeding_question(seen, lost)) { return }
  }

  gone = game.weed(seen) catch refusal { return refuse(refusal) }
  toasts.show(words.weeded(seen, gone), duration: 3s + 2s * gone.size)
}

pub fn plant_in(plot: Place) {
  game.plant_in(plot, @next_to_plant) catch refusal { return refuse(refusal) }
  follow(plot)
}

pub fn plant_out(pot: Place) {
  plot = game.plant_out(pot) catch refusal { return refuse(refusal) }
  follow(plot)
}

pub fn lift(plot: Place) {
  pot = game.lift(plot) catch refusal { return refuse(refusal) }
  follow(pot)
}

// A plant that has been moved is selected in its new place.
fn follow(to: Place) {
  @chosen = to
  @last_deed = words.moved(game.current, to)
}
