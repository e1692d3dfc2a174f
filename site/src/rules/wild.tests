import ./genes { Charm, cross }

// The ids of Ghost Velvet and Moon Cushion, in every garden.
pub const ghost = 3
pub const moon = 4

// The charms at each stop from the valley up, by their initials, with B for flowers in bloom.
fn initials(plant: Genes) -> List<Text> {
  Station.all.map(station => {
    plant.form_at(station).charms().map(charm => charm.name[..1].upper_ascii()).join("")
  })
}

fn lovely_stops(plant: Genes) -> Int {
  Station.all.count(station => plant.form_at(station).is_lovely())
}

// The lowest eight bits of luck decide the charms.
fn children(mother: Genes, father: Genes) -> List<Genes> {
  List.filled_by(256, luck => cross(mother, father, u16(luck)))
}

test "the silver cushion from the top is a green sprawl below" {
  expect initials(genes_of(:summit)) == ["B", "", "B", "CS", "CSB"]
}

test "each of the others answers the weather in its own way" {
  expect initials(genes_of(:orchard)) == ["FB", "FB", "B", "B", "B"]
  expect initials(genes_of(:ferns)) == ["FB", "FB", "F", "F", "F"]
  expect initials(genes_of(:meadow)) == ["CS", "C", "CS", "C", "CS"]
  expect initials(genes_of(:clouds)) == ["", "SF", "", "SF", "F"]
}

test "a gene for sun and a gene for fog cover the whole line between them" {
  child = cross(genes_of(:meadow), genes_of(:clouds), 0)
  expect initials(child) == ["CS", "CS", "CS", "CSF", "CSF"]
}

test "no wild plant, and no first cross, is lovely at every stop" {
  for mother in Station.all {
    expect lovely_stops(genes_of(mother)) <= 1
    for father in Station.all {
      expect children(genes_of(mother), genes_of(father)).all(child => lovely_stops(child) < 5)
    }
  }
}

test "a well chosen second cross is lovely at every stop one time in four" {
  first = cross(genes_of(:meadow), genes_of(:orchard), 0)
  expect children(first, genes_of(:ferns)).count(child => lovely_stops(child) == 5) == 64
}

test "all four charms can be had at every stop" {
  sunny = cross(genes_of(:meadow), genes_of(:orchard), 0)
  foggy = cross(genes_of(:clouds), genes_of(:ferns), 0)
  expect children(sunny, foggy).any(child => initials(child).all(charms => charms == "CSFB"))
}

test "every gene has a coin of its own" {
  mother = cross(genes_of(:meadow), genes_of(:summit), 0)
  mixed = Genes { ..mother, frill: Pair { first: :steady, second: :absent } }
  expect Set.of(List.filled_by(4096, luck => cross(mixed, mixed, u16(luck)))).size == 4096
}
