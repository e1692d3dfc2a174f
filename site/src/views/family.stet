// A family's page in the conductor's notebook: how it looks at each stop, and what that tells us.
import widgets/dialog
import ../game
import ../lookups
import ../rules/chart { Row }
import ../rules/genes { Charm }
import ../rules/names
import ../rules/plant { FamilyId }
import ../words
import ./charms { Badge, GenePair }
import ./gallery { Gallery }
import ./planner

var opened: FamilyId? = none

pub fn open(family: FamilyId) { @opened = family }

fn plan_with(family: FamilyId) {
  @opened = none
  planner.open(starting_with: family)
}

// A new game in another tab may do away with the family, and later give its id to another.
task close_if_gone {
  run while @opened is some(family) and lookups.row(family) is none

  @opened = none
}

pub view Notebook() {
  if @opened is some(family) and lookups.row(family) is some(row) {
    <dialog.Dialog class="notebook" aria-label="Family notes" on.close={@opened = none}>
      <header>
        <h2>{game.current.families[family].name}</h2>
        <p class="origin">{words.origin(game.current, family)}</p>
        <button autofocus on.click={@opened = none}>"Close"</button>
      </header>
      <Gallery row={row}/>
      <Findings row={row}/>
      <footer>
        <p class="whereabouts">{words.whereabouts(game.current, family)}</p>
        if game.current.is_alive(family) {
          <button on.click={plan_with(family)}>"Plan a cross"</button>
        }
        <Rename key={family} family={family}/>
      </footer>
    </dialog.Dialog>
  }
}

view Findings(row: Row) {
  <dl class="findings">
    for charm in Charm.all {
      <div>
        <dt>
          <span class="title"><Badge charm={charm}/>{charm.title}</span>
          <GenePair family={row.family} charm={charm}/>
        </dt>
        <dd>{words.finding(row.finding(charm), row.tried().size)}</dd>
      </div>
    }
  </dl>
}

view Rename(family: FamilyId) {
  var typed = ""

  // A clash is told beside the box, since a phone's keyboard can push a notice out of sight.
  var clash: Text? = none

  fn submit() {
    @clash = none
    game.rename(family, @typed) catch refusal {
      if refusal is :name_taken(_) { @clash = words.refusal(refusal) } else { game.refuse(refusal) }
      return
    }

    @typed = ""
  }

  <form on.submit={submit()}>
    <input
      aria-label="New name"
      placeholder="A name of your own"
      maxlength={names.longest_name}
      value={edit @typed}
      on.input={@clash = none}
    />
    <button disabled={names.tidy(@typed) is none}>"Rename"</button>
    if @clash is some(clash) { <p class="clash" role="alert">{clash}</p> }
  </form>
}
