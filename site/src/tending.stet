// Which plant the conductor has in hand, and what the buttons do with it.
import widgets/dialog
import widgets/toasts
import ./game { refuse }
import ./lookups
import ./rules/places { Place }
import ./rules/weeding
import ./words

var chosen: Place? = none

// What has just been done, for a screen reader.
pub var last_deed = ""

live bed = places.bed_at(game.current.tram)

// At a new stop, the first plant in the bed is selected. But a chosen place stays selected once
// it's empty, so that a second press of a button can't fall on some other plant.
pub live selected: Place? = if @chosen is some(place) and place.is_within_reach(game.current.tram) {
  place
} else {
  first_filled(@bed)
}

// The pot that a press on an empty plot would plant.
pub live next_to_plant: Place? = if @selected is some(:pot(pot))
    and game.current.plants.has(:pot(pot)) {
  Place.pot(pot)
} else {
  first_filled(places.pots)
}

fn first_filled(among: [Place]) -> Place? { among.first_where(it => game.current.plants.has(it)) }

pub fn select(place: Place) { @chosen = place }

pub fn put_down() { @chosen = none }

pub fn take_cutting(from: Place) {
  pot = game.take_cutting(from) catch refusal { return refuse(refusal) }
  @last_deed = "A cutting of {lookups.name_at(pot)} is in {words.place(pot)}."
}

// The other plants in the bed, with which this one might be crossed.
pub fn partners(one: Place) -> List<Place> {
  @bed.filter(other => other != one and game.current.plants.has(other))
}

pub fn cross(one: Place, other: Place) {
  pot = game.cross(one, other) catch refusal { return refuse(refusal) }
  toasts.show("A new family! The seed of {lookups.name_at(pot)} is in {words.place(pot)}.")
}

// Losing a whole family can't be undone, so that alone is asked about first.
pub action compost(place: Place) {
  skip if running

  family = (game.current.plants.get(place) else return).family
  name = lookups.name_at(place)
  is_bred = game.current.families[family].parents is not none
  if is_bred and game.current.is_last_of_family(place) {
    if game.catch_up() { return }
    title = "Compost the last {name}?"
    detail = "There are no other plants of this family, so it will be gone for good."
    if not await dialog.confirm(title, detail, accept: "Compost it", is_destructive: true) {
      return
    }
  }

  game.compost(place, family) catch refusal { return refuse(refusal) }
  @chosen = place
  @last_deed = "{name} is on the compost heap."
}

// As with composting, only the loss of a whole family is asked about.
pub action weed() {
  skip if running

  seen = copy game.current
  lost = weeding.families_lost(seen)
  if not lost.is_empty() {
    if game.catch_up() { return }
    (title, detail) = words.weeding_question(seen, lost)
    if not await dialog.confirm(title, detail, accept: "Weed anyway", is_destructive: true) {
      return
    }
  }

  gone = game.weed(seen) catch refusal { return refuse(refusal) }
  toasts.show(words.weeded(seen, gone), duration: 3s + 2s * gone.size)
}

pub fn plant_in(plot: Place) {
  pot = @next_to_plant else return decline("The pots are empty. Take a cutting first.")
  move(pot, plot)
}

pub fn plant_out(pot: Place) {
  plot = game.current.first_free(@bed) else return decline(words.refusal(:no_free_plot))
  move(pot, plot)
}

pub fn lift(plot: Place) {
  pot = game.current.first_free(places.pots) else return decline(words.refusal(:no_free_pot))
  move(plot, pot)
}

// The reason comes from the garden that's showing, so it holds only if that's the saved one.
fn decline(reason: Str) {
  if not game.catch_up() { toasts.show(reason) }
}

fn move(from: Place, to: Place) {
  game.move(from, to) catch refusal { return refuse(refusal) }
  @chosen = to
  @last_deed = "{lookups.name_at(to)} is in {words.place(to)}."
}
