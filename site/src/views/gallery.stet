// A family's row of the chart in large pictures, with each stop's name and climate.
import ../rules/chart { Row }
import ../rules/stations { Station }
import ../words
import ./planting { Planting }

pub view Gallery(row: Row) {
  <ul class="gallery">
    for station in Station.all {
      <li>
        <Planting station={station} cell={row.at(station)} is_large/>
        <strong>{station.title}</strong>
        <small>{words.climate(station)}</small>
      </li>
    }
  </ul>
}
