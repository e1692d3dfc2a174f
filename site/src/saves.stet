// Where the garden is kept in the browser.
import storage
import ./rules/garden { Garden }

// The garden in `slot` is the first of these that there is:
//
// 1. This version's save, if it can be read.
// 2. An earlier version's save, if that can be read, and this version had none as the page opened.
//    The first move saves it as this version's.
// 3. `new_garden`.
//
// `on.outside_change` runs when either save is changed by anything but this tab.
pub helper save(new_garden: Garden, on.outside_change) {
  // Earlier versions saved here, where a killed browser can lose a minute of moves. It's only read.
  live earlier = storage.slot("garden", new_garden, on.outside_change: on.outside_change())

  // The earlier save isn't copied as the page opens, since what a crash has taken from `:unsent`
  // only comes back a moment later.
  var opened_with_no_save = Storage.get(:unsent, "garden") is none
  live fallback = if @opened_with_no_save { @earlier.value } else { new_garden }

  pub live slot =
    storage.slot("garden", @fallback, area: :unsent, on.outside_change: on.outside_change())

  // The new garden is standing in for a saved one that can't be read.
  pub live is_lost = @slot.found is none
    and (@slot.is_unreadable or (@earlier.is_unreadable and @earlier.found is none))
}
