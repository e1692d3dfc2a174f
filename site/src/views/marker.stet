// The number on a plot or a pot, by which the ticket and the menus name it.
import ../rules/places { Place }

pub view Marker(place: Place) {
  <span class="marker">"{place.number()}"</span>
}
