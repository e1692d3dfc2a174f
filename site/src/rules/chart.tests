import ./genes { Genes, Pair, Response }
import ./wild

fn tried_at(plant: Genes, stops: [Station]) -> Row {
  cells = Station.all.map(it => if stops.has(it) { some(plant.form_at(it)) } else { none })
  Row { family: 0, cells }
}

test "a new garden's chart has each wild plant at its own stop, and nowhere else" {
  expect rows(Garden()).map(it => it.tried())
    == [[:orchard], [:ferns], [:meadow], [:clouds], [:summit]]
  expect rows(Garden()).map(it => it.lovely_stops()) == [0, 0, 0, 0, 1]
}

test "a seed has no row until it has grown" {
  var garden = Garden()
  garden.move(garden.take_cutting(:bed(:summit, 2)), :bed(:summit, 0))
  garden.pass_day(:summit)
  garden.move(garden.cross(:bed(:summit, 0), :bed(:summit, 2), 0), :bed(:summit, 1))
  expect rows(garden).size == 5
  garden.pass_day(:summit)
  expect rows(garden).size == 6
}

test "findings sharpen as more stops are tried" {
  moon = wild.genes_of(:summit)
  expect tried_at(moon, [:summit]).finding(:silver) == :seen_at_only_stop
  expect tried_at(moon, [:summit, :clouds]).finding(:silver) == :holds_so_far
  expect tried_at(moon, [:summit, :ferns]).finding(:silver) == :varies([:cold, :sun])
  expect tried_at(moon, Station.all).finding(:silver) == :varies([:cold])
  expect tried_at(moon, Station.all).finding(:frill) == :unseen
  expect tried_at(wild.genes_of(:meadow), Station.all).finding(:cushion) == :inherited
}

test "a charm that varies is put down to a weather that its genes follow" (
  plant: Genes,
  stops: List<Station>,
) {
  if tried_at(plant, stops).finding(:silver) is :varies(suspects) {
    expect suspects.any(it => [plant.silver.first, plant.silver.second].has(:follows(it)))
  }
}

test "a rosette takes all five stops" {
  steady = Pair { first: Response.steady, second: Response.absent }
  lovely = Genes { ..wild.genes_of(:meadow), frill: steady, bloom: steady }
  expect tried_at(lovely, Station.all[1..]).rosette() is none
  expect tried_at(lovely, Station.all).rosette() == :lovely
  expect tried_at(Genes { ..lovely, silver: steady }, Station.all).rosette() == :flawless
}

test "fog isn't named for a charm that comes with cold and with warmth" {
  frill = Pair { first: Response.follows(:warmth), second: Response.follows(:cold) }
  seedling = genes.cross(wild.genes_of(:orchard), wild.genes_of(:clouds), 0)
  expect seedling.frill == frill
  expect tried_at(seedling, Station.all).finding(:frill) == :varies([:cold, :warmth])

  // A gene for fog would leave one gene to bring frills at both ends of the line, and not between.
  expect tried_at(seedling, [:orchard, :ferns, :meadow, :summit]).finding(:frill)
    == :varies([:cold, :warmth])
}
