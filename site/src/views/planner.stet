// The notebook's page for planning a cross.
import widgets/dialog
import ../game
import ../rules/genes { Charm }
import ../rules/pairing
import ../rules/plant { FamilyId }
import ../words
import ./charms { Badge, GenePair }
import ./family { Gallery }
import ./outlook { Outlook }
import ./seedlings { Seedlings }

var is_open = false
var first: FamilyId? = none
var second: FamilyId? = none

live living = pairing.living(game.current)

pub fn open(starting_with: FamilyId? = none) {
  (@is_open, @first, @second) = (true, starting_with, none)
}

fn is_lost(choice: FamilyId?) -> Bool { choice is some(family) and not @living.has(family) }

// Another tab may compost a chosen family, or start a new game and give its id to another.
task drop_lost_choices {
  run while @is_open and (is_lost(@first) or is_lost(@second))

  if is_lost(@first) { @first = none }
  if is_lost(@second) { @second = none }
}

pub view Planner() {
  if @is_open {
    <dialog.Dialog class="planner" aria-label="Cross planner" on.close={@is_open = false}>
      <header>
        <h2>"Plan a cross"</h2>
        <button on.click={@is_open = false}>"Close"</button>
      </header>
      <div class="parents">
        <Parent label="First parent" choice={edit @first}/>
        <Parent label="Second parent" choice={edit @second}/>
      </div>
      if @first is some(one) and @second is some(other) and not (is_lost(one) or is_lost(other)) {
        <Outlook one={one} other={other}/>
        <Seedlings key={(one, other)} one={one} other={other}/>
      } else {
        <p class="prompt">"Choose two families, or one twice, to see what their seed could be."</p>
      }
    </dialog.Dialog>
  }
}

view Parent(label: Str, edit choice: FamilyId?) {
  <div class="parent" role="group" aria-label="About the {label.lower_ascii()}">
    <label>
      {label}
      <select value={edit @choice}>
        <option value="">"Choose a family…"</option>
        for family in @living key family {
          <option value="{family}">{game.current.families[family].name}</option>
        }
      </select>
    </label>
    if @choice is some(family) and game.row(family) is some(row) {
      <p class="origin">{words.origin(game.current, family)}</p>
      <Gallery row={row}/>
      <dl>
        for charm in Charm.all {
          <div>
            <dt><Badge charm={charm}/>{charm.title}</dt>
            <dd><GenePair family={family} charm={charm}/></dd>
          </div>
        }
      </dl>
    }
  </div>
}
