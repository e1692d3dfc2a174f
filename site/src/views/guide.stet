// The aim of the game, the conductor's advice, and the page of instructions.
import widgets/dialog
import ../game
import ../lookups
import ../rules/chart
import ../rules/genes { Charm }
import ../rules/stations { Station }
import ../words
import ./charms { Badge }

pub view Guide() {
  live best = chart.hearts(lookups.rows)

  <section class="guide" aria-label="What to do">
    <div class="aim">
      <strong>"Breed a family that's lovely at every stop"</strong>
      <p>
        <span class="hearts" aria-hidden="true">
          for stop in 0..Station.all.size { <span class.won={stop < @best}>"♥"</span> }
        </span>
        <span class="best">"Your best so far: {@best} of {Station.all.size}"</span>
      </p>
    </div>
    <p class="advice">
      if game.ride.running {
        "Hold tight! The gardening can wait until the tram stops."
      } else {
        {words.ticket(game.current)}
      }
    </p>
  </section>
}

table looks(charm: Charm) -> Str {
  :cushion => "a tight dome, not a sprawl"
  :silver  => "frosted leaves, not green ones"
  :frill   => "ruffled edges, not smooth ones"
  :bloom   => "in the colors of its parents"
}

pub view Instructions(on.close) {
  <dialog.Dialog class="instructions" aria-label="How to play" on.close={on.close()}>
    <header>
      <h2>"How to play"</h2>
      <button on.click={on.close()}>"Close"</button>
    </header>
    <p>
      "You're the conductor, and you keep a flower bed at each stop. A plant is "
      <strong>"lovely"</strong>
      " where it grows any three of these charms. Find a family that's lovely at all five stops."
    </p>
    <ul class="charm-list">
      for charm in Charm.all {
        <li><Badge charm={charm}/><span><strong>"{charm.title}: "</strong>{looks(charm)}</span></li>
      }
    </ul>
    <Topic title="Ride.">
      "Each stop takes a day. Every day, each plant in a bed grows four leaves in that stop's "
      "weather. Old leaves keep their form until they drop, and plants in pots rest."
    </Topic>
    <Topic title="Take cuttings.">
      "A cutting has exactly its parent's genes, and belongs to the same family. Give it a day in "
      "another bed, and the chart will show how the family looks there."
    </Topic>
    <Topic title="Weed.">
      "Press Weed this bed to compost its plants that the chart shows aren't lovely at this stop. "
      "It leaves any that haven't been tried here, and the last plant of a wild family. It asks "
      "before taking the last of a family that you've bred."
    </Topic>
    <Topic title="Cross.">
      "Two plants in one bed can give a seed, which starts a new family. A plant has two genes for "
      "each charm, and a seed gets one from each parent, by chance."
    </Topic>
    <Topic title="Think.">
      "A gene may bring its charm always, never, or only in cold, warmth, fog or sun. Either gene "
      "of the two is enough. The Family notes work out a family's genes from its plantings and its "
      "relatives', with a ? for each that isn't known yet."
    </Topic>
    <Topic title="Plan.">
      "Press Plan a cross, by the chart, and choose two families. It marks each charm at each stop "
      "Sure, Likely, Unknown or Never, and gives the most stops at which a seed could be lovely, and "
      "its chance of a rosette. It knows only what you've tried, so more plantings sharpen it. "
      "Nothing changes until you press Make this cross."
    </Topic>
  </dialog.Dialog>
}

view Topic(title: Str, children: view()) {
  <p><strong>"{title} "</strong>children()</p>
}
