// How the page puts things.
import ./rules/garden { Garden, Refusal }
import ./rules/genes { Form }
import ./rules/names
import ./rules/places { Place }
import ./rules/plant { FamilyId }
import ./rules/stations { Station }

pub fn place(where_it_is: Place) -> Text {
  match where_it_is {
    :bed(_, plot) => "plot {plot + 1}"
    :pot(pot) => "pot {pot + 1}"
  }
}

// Such as "Cushion, Silver".
pub fn charms(form: Form) -> Text {
  if form.charms().is_empty() { return "No charms" }
  form.charms().map(charm => charm.title).join(", ")
}

pub fn verdict(form: Form) -> Text {
  if form.is_lovely() { "{charms(form)}. Lovely!" } else { "{charms(form)}." }
}

pub fn origin(of: Garden, family: FamilyId) -> Text {
  match of.families[family].parents {
    some(parents) => "{of.families[parents.mother].name} × {of.families[parents.father].name}"
    none => "Wild, from {Station.all[family].title}"
  }
}

pub fn refusal(why: Refusal) -> Text {
  match why {
    :nothing_there => "That plant isn't there any more."
    :out_of_reach => "The tram has left that stop."
    :occupied => "There's a plant there already."
    :no_free_pot => "All three pots are full. Plant or compost one first."
    :no_free_plot => "This bed is full. Compost a plant, or ride to another stop."
    :not_in_a_bed => "It has to be growing in a bed first."
    :too_small =>
      "A plant needs {plant.leaves_when_grown} leaves to give a cutting or a seed. Wait a day."
    :same_plant => "A cross takes two plants."
    :last_wild_plant => "That's the last of a wild family, so the conductor won't part with it."
    :unfit_name => "A name needs 1 to {names.longest_name} letters."
  }
}
