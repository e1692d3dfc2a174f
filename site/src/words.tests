// These read the ticket as a player would, and hold its words against the garden.
import random
import ./rules/breeding { travel }
import ./rules/chart
import ./rules/places
import ./rules/garden { hidden_genes }
import ./rules/lookalikes { lookalike }
import ./rules/wandering

// Something that the ticket can say of a family, in these words.
table Remark   | wording: Str {
  lovely_here  | "lovely here"
  three_charms | "Three charms"
  aboard       | "aboard"
  untried_here | "hasn't been tried at this stop"
  growing_here | "will grow leaves"
  never_plain  | "lovely wherever you've tried it"
}

fn is_so(remark: Remark, of: Garden, family: FamilyId) -> Bool {
  row = chart.row(of, family)
  homes = of.plants.keys().filter(it => of.plants[it].family == family).map(it => it.station())
  match remark {
    :lovely_here => row.at(of.tram) is some(form) and form.is_lovely()
    :three_charms => row.at(of.tram) is some(form) and form.charms().size == 3
    :aboard => homes.has(none)
    :untried_here => row.at(of.tram) is none
    :growing_here => homes.has(of.tram)
    :never_plain => row.cells.has(none) and row.lovely_stops() == row.tried().size > 0
  }
}

// The ticket doesn't know what's selected, so a remark has to name its family.
fn untruths(said: Str, of: Garden) -> List<Remark> {
  named = List.filled_by(of.families.size, id => id).filter(id => said.contains(name(of, id)))
  Remark.all.filter(remark => {
    said.contains(remark.wording) and not named.any(family => is_so(remark, of, family))
  })
}

test "whatever the ticket says of a plant is true of the one that it names" {
  var heard = Set<Remark>()
  for seed in 0..200 {
    for it in wandering.gardens(seed) {
      said = ticket(it)
      expect untruths(said, it).map(remark => "{remark.name} in: {said}") == []
      for remark in Remark.all {
        if said.contains(remark.wording) { heard.add(remark) }
      }
    }
  }

  // A remark that has been reworded would otherwise go unchecked.
  expect Remark.all.filter(remark => not heard.has(remark)) == []
}

test "the ticket has a sentence or two" {
  for seed in 0..200 {
    tickets = wandering.gardens(seed).map(it => ticket(it))
    expect tickets.filter(said => said.bytes.count(byte => byte is '.' | '?' | '!') > 2) == []
  }
}

test "a hint about crossing says what the two parents need" {
  var hints = Set<Text>()
  for seed in 0..200 {
    for it in wandering.gardens(seed) {
      if ticket(it).contains("cross") { hints.add(ticket(it)) }
    }
  }

  expect hints.size == 3
  for hint in hints { expect hint.contains("8 leaves in one bed") }
}

test "after a thousand crosses, with every plot and pot full, there's still something to do" {
  var it = Garden()
  for station in Station.all {
    travel(edit it, station)
    for plot in places.bed_at(station).filter(plot => plot != :bed(station, 2)) {
      it.move(it.take_cutting(:bed(station, 2)), plot)
    }
  }

  it.pass_day(:summit)
  for _ in 0..1000 { it.compost(it.cross(:bed(:summit, 0), :bed(:summit, 1), 0)) }
  for _ in places.pots { _ = it.take_cutting(:bed(:summit, 0)) }
  expect it.plants.size == 28
  expect ticket(it)
    == "All three pots are full, and a cutting or a seed will need one. "
      + "Compost Moon Cushion in pot 1 to make room first."
}

test "the ticket is the same, whatever the untried plantings would show" {
  var rng = random.new(1), surprises = 0
  for seed in 0..200 {
    for turn, it in wandering.gardens(seed) {
      if turn % 10 != 0 { continue }
      other = lookalike(it, edit rng)
      expect chart.rows(other) == chart.rows(it) and ticket(other) == ticket(it)
      surprises += Station.all.count(station => {
        hidden_genes(other, 0).form_at(station).is_lovely()
          != hidden_genes(it, 0).form_at(station).is_lovely()
      })
    }
  }

  expect surprises > 100
}

test finding {
  :unseen, 4                  => "Not seen so far."
  :unseen, 5                  => "It shows this at no stop."
  :holds_so_far, 4            => "Seen at each of the 4 stops tried. It may be the plant's own."
  :varies([:cold, :sun]), 4   => "It belongs to the altitude, and may come where it's cold or sunny."
  :varies([:warmth, :fog]), 5 => "It belongs to the altitude, and comes where it's warm or foggy."
}

test chance {
  :at_least(12) => "at least 3 in 64"
  :at_least(1)  => "at least 1 in 256"
  :exactly(56)  => "7 in 32"
  :exactly(256) => "1 in 1"
  :no_chance    => "no chance"
  :not_known    => "not known"
}
