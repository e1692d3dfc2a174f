// The aim of the game, the conductor's advice, and the page of instructions.
import widgets/dialog
import ../game
import ../rules/advice { Advice }
import ../rules/genes { Charm }
import ../rules/stations { Station }
import ./charms { Badge }

pub view Guide() {
  live best = game.rows.map(row => row.lovely_stops()).max() else 0

  <section class="guide" aria-label="What to do">
    <div class="aim">
      <strong>"Breed a family that's lovely at every stop"</strong>
      <p>
        <span class="hearts" aria-hidden="true">
          for stop in 0..Station.all.size { <span class.won={stop < @best}>"♥"</span> }
        </span>
        <span class="best">"Your best so far: {@best} of {Station.all.size}"</span>
      </p>
    </div>
    <p class="advice">{say(advice.next(game.current))}</p>
  </section>
}

fn name(family: Size) -> Text { game.current.families[family].name }

fn say(next: Advice) -> Text {
  match next {
    :take_a_cutting => "Three charms make this plant lovely. Are they its own, or the altitude's? "
      + "Take a cutting, and find out."
    :ride_away => "The cutting is aboard. Choose a stop on the line with very different weather."
    :plant_it(family) => "{name(family)} hasn't been tried at this stop. You could plant it here."
    :let_it_grow(family) =>
      "Wait a day or ride on, and {name(family)} will grow leaves to suit this stop."
    :compare_more => "Same genes, different weather! Try the other wild plants away from home, "
      + "and look in the chart for charms that hold."
    :make_a_cross => "No wild plant is lovely everywhere. Grow two with different charms in one "
      + "bed, and cross them."
    :cross_again =>
      "One cross won't be enough. Cross a seedling with a plant that has the charm it lacks."
    :follow_up(family) => "{name(family)} has been lovely wherever you've tried it. "
      + "Take cuttings to the other stops."
    :keep_breeding =>
      "Seeds of one cross can differ, so raise a few. Test each where its parents did worst."
    :won(:lovely) => "The bunting is up! For the gold rosette, find all four charms at every stop. "
      + "Two fickle genes can cover for each other."
    :won(:flawless) => "You've won the gold rosette. The line is yours to plant as you please."
  }
}

table looks(charm: Charm) -> Str {
  :cushion => "a tight dome, not a sprawl"
  :silver  => "frosted leaves, not green ones"
  :frill   => "ruffled edges, not smooth ones"
  :bloom   => "in the colors of its parents"
}

pub view Instructions(on.close) {
  <dialog.Dialog class="instructions" aria-label="How to play" on.close={on.close()}>
    <header>
      <h2>"How to play"</h2>
      <button on.click={on.close()}>"Close"</button>
    </header>
    <p>
      "You're the conductor, and you keep a flower bed at each stop. A plant is "
      <strong>"lovely"</strong>
      " where it grows any three of these charms. Find a family that's lovely at all five stops."
    </p>
    <ul class="charm-list">
      for charm in Charm.all {
        <li><Badge charm={charm}/><span><strong>"{charm.title}: "</strong>{looks(charm)}</span></li>
      }
    </ul>
    <Topic title="Ride.">
      "Each stop takes a day. Every day, each plant in a bed grows four leaves in that stop's "
      "weather. Old leaves keep their form until they drop, and plants in pots rest."
    </Topic>
    <Topic title="Take cuttings.">
      "A cutting has exactly its parent's genes, and belongs to the same family. Give it a day in "
      "another bed, and the chart will show how the family looks there."
    </Topic>
    <Topic title="Cross.">
      "Two plants in one bed can give a seed, which starts a new family. A plant has two genes for "
      "each charm, and a seed gets one from each parent, by chance."
    </Topic>
    <Topic title="Think.">
      "A gene may bring its charm always, never, or only in cold, warmth, fog or sun. Either gene "
      "of the two is enough."
    </Topic>
  </dialog.Dialog>
}

view Topic(title: Str, children: view()) {
  <p><strong>"{title} "</strong>children()</p>
}
