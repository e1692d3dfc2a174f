// The game in progress, which is saved in the browser after every change.
import widgets/toasts
import ./news
import ./rules/garden { Garden, Refusal }
import ./rules/places { Place }
import ./rules/plant { FamilyId }
import ./rules/stations { Station }
import ./rules/weeding
import ./saves
import ./words

// This is how long the tram takes to slide between two stops, in views/line.css.
const time_between_stops = 650ms

live save = saves.save(Garden(), on.outside_change: halt())

pub live current = @save.slot.value
pub live is_save_lost = @save.is_lost

// A frozen tab can miss another's saves. Whatever the player decides there is about a garden that's
// gone, so it isn't done, and the tab catches up.
fn change<R: Owned>(make_change: pure fn(edit Garden) -> R fails Refusal) -> R fails Refusal {
  shown = copy @current
  @save.slot.change(it => {
    if it != shown { fail Refusal.out_of_date }
    make_change(edit it)
  })
}

// Brings a tab that's behind up to date, says so, and returns true. A move does that for itself, so
// this is for a press that the page would refuse, or ask about, before it tries one.
pub fn catch_up() -> Bool {
  was_behind = find_missed_save()
  if was_behind { refuse(:out_of_date) }
  was_behind
}

fn find_missed_save() -> Bool {
  shown = copy @current
  @save.slot.read_again()
  @current != shown
}

// Each stop on the way is a day, and is saved as it's reached. So a ride that's cut short, by a
// reload or by choosing another stop, leaves the tram at a station.
pub action ride(goal: Station) {
  restart if running

  if @current.tram == goal and catch_up() { return }

  // The tram stops for a prize-giving.
  while @current.tram != goal and news.winners.is_empty() {
    pass_day(goal) catch refusal { return refuse(refusal) }
    if @current.tram != goal { await sleep(time_between_stops) }
  }
}

// Drops what was under way, when the garden has been replaced or another tab has taken it over. Two
// tabs' rides could otherwise pull the tram to and fro for ever.
fn halt() {
  ride.stop()
  news.call_off_prizes()
}

pub fn erase() {
  halt()
  @save.slot.set(Garden())
}

pub fn wait_a_day() {
  pass_day(@current.tram) catch refusal { refuse(refusal) }
}

fn pass_day(goal: Station) {
  known = copy @current.trials
  change(it => it.pass_day(goal))
  news.tell(@current, known)
}

pub fn move(from: Place, to: Place) { change(it => it.move(from, to)) }

pub fn take_cutting(from: Place) -> Place { change(it => it.take_cutting(from)) }

pub fn cross(one: Place, other: Place) -> Place {
  luck = u16(Random.below(65_536))
  change(it => it.cross(one, other, luck))
}

// The family is checked, since another tab may have changed the plant while a question was open.
pub fn compost(place: Place, family: FamilyId) {
  change(it => {
    if it.plants.get(place)?.family != family { fail Refusal.nothing_there }
    it.compost(place)
  })
}

// A yes to losing a family holds only for the garden that it was asked about, and another tab may
// have changed that while the question was open.
pub fn weed(seen: Garden) -> List<Place> {
  change(it => {
    if it != seen { fail Refusal.out_of_date }
    proof weeding.ignores_order(it, seen)
    it.weed()
  })
}

pub fn rename(family: FamilyId, name: Str) { change(it => it.rename(family, name)) }

// It's a plain notice, since warnings pile up without limit.
pub fn refuse(refusal: Refusal) { toasts.show(words.refusal(refusal)) }
