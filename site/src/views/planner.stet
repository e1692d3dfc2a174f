// The notebook's page for planning a cross.
import icons { Icon }
import widgets/dialog
import ../game
import ../lookups
import ../rules/genes { Charm }
import ../rules/pairing
import ../rules/plant { FamilyId }
import ../tending
import ../words
import ./charms { Badge, GenePair }
import ./gallery { Gallery }
import ./outlook { Outlook }
import ./seedlings { Seedlings }

var is_open = false
var first: FamilyId? = none
var second: FamilyId? = none

live living = game.current.living()

// Without a family it opens on the last plan, as the player may have been to fetch what it lacked.
pub fn open(starting_with: FamilyId? = none) {
  @is_open = true
  if starting_with is not none { (@first, @second) = (starting_with, none) }
}

fn is_lost(choice: FamilyId?) -> Bool { choice is some(family) and not @living.has(family) }

// A chosen family may be composted, or go with a new game, which will give its id to another.
task drop_lost_choices {
  run while is_lost(@first) or is_lost(@second)

  if is_lost(@first) { @first = none }
  if is_lost(@second) { @second = none }
}

pub view Planner() {
  if @is_open {
    <dialog.Dialog class="planner" aria-label="Cross planner" on.close={@is_open = false}>
      <header>
        <h2>"Plan a cross"</h2>
        <button on.click={@is_open = false}>"Close"</button>
      </header>
      <div class="parents">
        <Parent label="First parent" choice={edit @first}/>
        <Parent label="Second parent" choice={edit @second}/>
      </div>
      if @first is some(one) and @second is some(other) and not (is_lost(one) or is_lost(other)) {
        <Outlook one={one} other={other}><MakeCross one={one} other={other}/></Outlook>
        <Seedlings key={(one, other)} one={one} other={other}/>
      } else {
        <p class="prompt">"Choose two families, or one twice, to see what their seed could be."</p>
      }
    </dialog.Dialog>
  }
}

view Parent(label: Str, edit choice: FamilyId?) {
  <div class="parent" role="group" aria-label="About the {label.lower_ascii()}">
    <label>
      {label}
      <select value={edit @choice}>
        <option value="">"Choose a family…"</option>
        for family in @living key family {
          <option value="{family}">{game.current.families[family].name}</option>
        }
      </select>
    </label>
    if @choice is some(family) and lookups.row(family) is some(row) {
      <p class="origin">{words.origin(game.current, family)}</p>
      <Gallery row={row}/>
      <dl>
        for charm in Charm.all {
          <div>
            <dt><Badge charm={charm}/>{charm.title}</dt>
            <dd><GenePair family={family} charm={charm}/></dd>
          </div>
        }
      </dl>
    }
  </div>
}

view MakeCross(one: FamilyId, other: FamilyId) {
  live readiness = pairing.readiness(game.current, one, other)
  live missing: List<Text> = if game.ride.running {
    ["Wait for the tram to stop."]
  } else if @readiness is :lacking(lacks) {
    lacks.map(it => words.lack(game.current, it))
  } else {
    []
  }

  fn make() {
    if @missing.is_empty() and @readiness is :ready(mother, father) {
      tending.cross(mother, father)
    } else {
      game.ignore_press()
    }
  }

  // It's never quite disabled, or it would lose the focus as its seed fills the last pot.
  <button
    class="primary make"
    aria-disabled={not @missing.is_empty()}
    aria-describedby="missing"
    on.click={make()}
  >
    <Icon name={icons.heart}/>
    "Make this cross"
  </button>
  <div id="missing" class="missing" role="status">
    for position, sentence in @missing key position { <p>{sentence}</p> }
  </div>
}
