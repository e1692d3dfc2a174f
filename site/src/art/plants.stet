// Drawings of plants.
import ../rules/garden { Garden }
import ../rules/genes { Form }
import ../rules/plant { Plant, most_leaves }
import ./botany { Seat }

// `number` counts every leaf that the plant has grown, so a new leaf is a new element and unfurls.
data Leaf { key number: Int, seat: Seat, form: Form }

// A living plant, in which each leaf has the form of the station where it grew.
pub view Living(garden: Garden, plant: Plant) {
  live leaves = List.filled_by(plant.leaves.size, position => {
    number = plant.fallen + position
    form = garden.leaf_form(plant.family, plant.leaves[position])
    Leaf { number, seat: number % most_leaves, form }
  })

  if @leaves.is_empty() { <Seed/> } else { <Foliage leaves={@leaves}/> }
}

// A plant all of whose leaves have one form.
pub view Specimen(form: Form, leaves: Size = most_leaves) {
  <Foliage leaves={List.filled_by(leaves, number => Leaf { number, seat: number, form })}/>
}

view Foliage(leaves: List<Leaf>) {
  live back_to_front = leaves.sorted_by(leaf => -leaf.seat)

  <g class="foliage">
    for leaf in @back_to_front { <Sprig seat={leaf.seat} form={leaf.form}/> }
    for leaf in @back_to_front {
      if botany.has_flower(leaf.form, leaf.seat) { <Flower seat={leaf.seat} form={leaf.form}/> }
    }
  </g>
}

view Sprig(seat: Seat, form: Form) {
  live stalk = botany.stalk(seat, form.cushion)
  live shade = botany.shade(form.silver, seat)

  <g
    class="leaf"
    class.cushion={form.shows(:cushion)}
    class.silver={form.shows(:silver)}
    class.frill={form.shows(:frill)}
  >
    <path class="stalk" d="M0 0Q{@stalk.bend.text()} {@stalk.tip.text()}"/>
    <path
      class="blade"
      d={botany.blade(form)}
      fill="hsl({@shade.hue} {@shade.saturation}% {@shade.lightness}%)"
      transform="{placement(@stalk)} scale({@stalk.leaf_scale.to_fixed(2)})"
    />
  </g>
}

view Flower(seat: Seat, form: Form) {
  <g class="flower">
    <g transform="{placement(botany.stalk(seat, form.cushion))} translate(0 -15)">
      <path class="petals" d={botany.petals} fill={botany.petal_color(form.petals.first)}/>
      <path d={botany.petals} fill={botany.petal_color(form.petals.second)} transform="scale(0.6)"/>
      <circle class="eye" r="2.3"/>
    </g>
  </g>
}

fn placement(stalk: botany.Stalk) -> Text {
  "translate({stalk.tip.text()}) rotate({stalk.degrees.to_fixed(0)})"
}

view Seed() {
  <g class="seed">
    <path d="M0 2C-15 -2 -11 -20 3 -27C13 -17 14 -1 0 2Z"/>
    <path d="M0 -3Q-2 -12 2 -20" fill="none"/>
  </g>
}
