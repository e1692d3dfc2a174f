// The game in progress, and the moves that can be made in it. Each is saved as it's made.
//
// A frozen tab can miss another's saves. Whatever the player decides there is about a garden that's
// gone, so it isn't done, and the tab catches up and says so. That's checked as a press tries a
// move (`change`), asks about one (`ask`) or has none to try (`ignore_press`).
import widgets/dialog
import widgets/toasts
import ./news
import ./rules/garden { Garden, Refusal }
import ./rules/places { Place }
import ./rules/plant { FamilyId }
import ./rules/stations { Station }
import ./rules/weeding
import ./saves
import ./words { Question }

// This is how long the tram takes to slide between two stops, in views/line.css.
const time_between_stops = 650ms

live save = saves.save(Garden(), on.outside_change: halt())

pub live current = @save.slot.value
pub live is_save_lost = @save.is_lost

fn change<R: Owned>(make_change: pure fn(edit Garden) -> R fails Refusal) -> R fails Refusal {
  shown = copy @current
  @save.slot.change(it => {
    if it != shown { fail Refusal.out_of_date }
    make_change(edit it)
  })
}

// Says why a move failed. It's a plain notice, since warnings pile up without limit.
pub fn refuse(refusal: Refusal) { toasts.show(words.refusal(refusal)) }

// Returns true for a yes. A tab that's behind isn't asked.
pub fn ask(question: Question) -> Bool {
  if catch_up() { return false }
  await dialog.confirm(question.title, question.detail, accept: question.yes, is_destructive: true)
}

// For a press that can do nothing in the garden that's showing, where the page already shows why.
// The press ends here, so it makes no difference whether the tab was behind.
pub fn ignore_press() { _ = catch_up() }

// Brings a tab that's behind up to date, says so, and returns true.
pub fn catch_up() -> Bool {
  was_behind = find_missed_save()
  if was_behind { refuse(:out_of_date) }
  was_behind
}

fn find_missed_save() -> Bool {
  shown = copy @current
  @save.slot.read_again()
  @current != shown
}

// Each stop on the way is a day, and is saved as it's reached. So a ride that's cut short, by a
// reload or by choosing another stop, leaves the tram at a station.
pub action ride(goal: Station) {
  restart if running

  if @current.tram == goal { return ignore_press() }

  // The tram stops for a prize-giving.
  while @current.tram != goal and news.winners.is_empty() {
    pass_day(goal) catch refusal { return refuse(refusal) }
    if @current.tram != goal { await sleep(time_between_stops) }
  }
}

// Drops what was under way, when the garden has been replaced or another tab has taken it over. Two
// tabs' rides could otherwise pull the tram to and fro for ever.
fn halt() {
  ride.stop()
  news.call_off_prizes()
}

pub fn erase() {
  halt()
  @save.slot.set(Garden())
}

pub fn wait_a_day() {
  pass_day(@current.tram) catch refusal { refuse(refusal) }
}

fn pass_day(goal: Station) {
  known = copy @current.trials
  change(it => it.pass_day(goal))
  news.tell(@current, known)
}

// `pot` is none if they're all empty.
pub fn plant_in(plot: Place, pot: Place?) { move(needed(pot, :nothing_aboard), plot) }

// Plants in the first free plot, and returns that.
pub fn plant_out(pot: Place) -> Place {
  plot = needed(@current.first_free(places.bed_at(@current.tram)), :no_free_plot)
  move(pot, plot)
  plot
}

// Puts a plant in the first free pot, and returns that.
pub fn lift(plot: Place) -> Place {
  pot = needed(@current.first_free(places.pots), :no_free_pot)
  move(plot, pot)
  pot
}

// Without the place, the move fails as it would in `change`, but at less cost.
fn needed(place: Place?, lack: Refusal) -> Place {
  place else fail if find_missed_save() { Refusal.out_of_date } else { lack }
}

fn move(from: Place, to: Place) { change(it => it.move(from, to)) }

pub fn take_cutting(from: Place) -> Place { change(it => it.take_cutting(from)) }

pub fn cross(one: Place, other: Place) -> Place {
  luck = u16(Random.below(65_536))
  change(it => it.cross(one, other, luck))
}

// The family is checked, since another tab may have changed the plant while a question was open.
pub fn compost(place: Place, family: FamilyId) {
  change(it => {
    if it.plants.get(place)?.family != family { fail Refusal.nothing_there }
    it.compost(place)
  })
}

// A yes to losing a family holds only for the garden that it was asked about, and another tab may
// have changed that while the question was open.
pub fn weed(seen: Garden) -> List<Place> {
  change(it => {
    if it != seen { fail Refusal.out_of_date }
    proof weeding.ignores_order(it, seen)
    it.weed()
  })
}

pub fn rename(family: FamilyId, name: Str) { change(it => it.rename(family, name)) }
