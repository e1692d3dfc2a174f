// How the page puts things.
import ./rules/advice { Remedy, Source }
import ./rules/chart { Finding }
import ./rules/deduction { Pairs }
import ./rules/garden { Garden, Refusal, Trial }
import ./rules/genes { Form, Response }
import ./rules/names
import ./rules/odds { Odds }
import ./rules/pairing { Lack }
import ./rules/places { Place }
import ./rules/plant { FamilyId }
import ./rules/stations { Station, Weather, strong }

pub fn place(where_it_is: Place) -> Text {
  match where_it_is {
    :bed(_, _) => "plot {where_it_is.number()}"
    :pot(_) => "pot {where_it_is.number()}"
  }
}

// Such as "Cushion, Silver".
pub fn charms(form: Form) -> Text {
  if form.charms().is_empty() { return "No charms" }
  form.charms().map(charm => charm.title).join(", ")
}

pub fn verdict(form: Form) -> Text {
  if form.is_lovely() { "{charms(form)}. Lovely!" } else { "{charms(form)}." }
}

// A line of the day's news.
pub fn planting(of: Garden, tried: Trial) -> Text {
  form = of.leaf_form(tried.family, tried.station)
  "{name(of, tried.family)} at {tried.station.title}: {verdict(form)}"
}

pub fn origin(of: Garden, family: FamilyId) -> Text {
  match of.families[family].parents {
    some(parents) => "{of.families[parents.mother].name} × {of.families[parents.father].name}"
    none => "Wild, from {Station.all[family].title}"
  }
}

table adjective(weather: Weather) -> Str {
  :cold   => "cold"
  :warmth => "warm"
  :fog    => "foggy"
  :sun    => "sunny"
}

// Such as "cold and foggy".
pub fn climate(station: Station) -> Text {
  Weather.all.filter(it => station.level(it) >= strong).map(it => adjective(it)).join(" and ")
}

// `tried` is how many stops the family has been tried at.
pub fn finding(found: Finding, tried: Int) -> Text {
  is_settled = tried == Station.all.size
  match found {
    :unseen if is_settled => "It shows this at no stop."
    :unseen => "Not seen so far."
    :seen_at_only_stop => "Seen at the one stop tried. Is that the plant, or the place?"
    :holds_so_far => "Seen at each of the {tried} stops tried. It may be the plant's own."
    :inherited => "The plant's own. It shows at every stop."
    :varies(weathers) => {
      kinds = weathers.map(it => adjective(it)).join(" or ")
      "It belongs to the altitude, and {if is_settled { "comes" } else { "may come" }} where it's {kinds}."
    }
  }
}

fn gene(response: Response) -> Text {
  match response {
    :steady => "always"
    :absent => "never"
    :follows(weather) => weather.name
  }
}

// Such as "cold + fog", or "sun + ?".
pub fn pair(remaining: Pairs) -> Text {
  named = deduction.certain(remaining).map(it => gene(it))
  "{named.get(0) else "?"} + {named.get(1) else "?"}"
}

pub fn at_best(lovely_stops: Int) -> Text { "At best {lovely_stops} of {Station.all.size}" }

pub fn chance(given: Odds) -> Text {
  match given {
    :no_chance => "no chance"
    :not_known => "not known"
    :at_least(winners) => "at least {in_lowest_terms(winners)}"
    :exactly(winners) => in_lowest_terms(winners)
  }
}

fn in_lowest_terms(winners: Int) -> Text {
  common = winners.gcd(odds.seeds)
  "{winners / common} in {odds.seeds / common}"
}

// Where a family's plants are, from the valley up.
pub fn whereabouts(of: Garden, family: FamilyId) -> Text {
  homes = of.places_of(family).map(it => it.station())
  var spots = Station.all.filter(it => homes.has(it)).map(it => Text(it.title))
  if homes.has(none) { spots.push("the tram") }
  if spots.is_empty() {
    "No plants of this family are left."
  } else {
    "Find it at: {spots.join(", ")}."
  }
}

pub fn refusal(why: Refusal) -> Text {
  match why {
    :nothing_there => "That plant isn't there any more."
    :out_of_reach => "The tram has left that stop."
    :occupied => "There's a plant there already."
    :no_free_pot => "All three pots are full. Plant or compost one first."
    :no_free_plot => "This bed is full. Compost a plant, or ride to another stop."
    :nothing_aboard => "The pots are empty. Take a cutting first."
    :not_in_a_bed => "It has to be growing in a bed first."
    :too_small =>
      "A plant needs {plant.leaves_when_grown} leaves to give a cutting or a seed. Wait a day."
    :same_plant => "A cross takes two plants."
    :last_wild_plant => "That's the last of a wild family, so the conductor won't part with it."
    :nothing_to_weed => "Nothing to weed here."
    :unfit_name => "A name needs 1 to {names.longest_name} letters."
    :name_taken(spelling) => "There's already a family called {spelling}."
    :out_of_date => "The garden had changed in another tab, so that wasn't done. Here it is now."
  }
}

pub fn moved(of: Garden, to: Place) -> Text { "{name_at(of, to)} is in {place(to)}." }

pub fn cutting(of: Garden, pot: Place) -> Text {
  "A cutting of {name_at(of, pot)} is in {place(pot)}."
}

pub fn seed(of: Garden, pot: Place) -> Text {
  "A new family! The seed of {name_at(of, pot)} is in {place(pot)}."
}

pub fn composted(family: Str) -> Text { "{family} is on the compost heap." }

// `before` is the garden that still had these plants.
pub fn weeded(before: Garden, plots: [Place]) -> Text {
  gone = plots.map(plot => "{name_at(before, plot)} ({place(plot)})")
  "Weeded out: {gone.join(", ")}."
}

// What's asked before a family is lost. `yes` is the label on the button that goes ahead.
pub data Question { title: Text, detail: Text, yes: Text }

pub fn composting_question(family: Str) -> Question {
  Question {
    title: "Compost the last {family}?",
    detail: "There are no other plants of this family, so it will be gone for good.",
    yes: "Compost it",
  }
}

pub fn weeding_question(of: Garden, lost: [FamilyId]) -> Question {
  require not lost.is_empty()

  (others, last) = (lost[..lost.size - 1].map(it => name(of, it)), name(of, lost[lost.size - 1]))
  (title, detail) = if others.is_empty() {
    (
      "Weed out the last {last}?",
      "This family has no plants elsewhere, so it will be gone for good.",
    )
  } else {
    (
      "Weed out the last {others.join(", ")} and {last}?",
      "These families have no plants elsewhere, so they will be gone for good.",
    )
  }

  Question { title, detail, yes: "Weed anyway" }
}

pub fn lack(of: Garden, missing: Lack) -> Text {
  match missing {
    :no_plant(family) => "This bed has no {name(of, family)}."
    :no_second_plant(family) => "This bed has only one {name(of, family)}, and a cross takes two."
    :too_small(family) => "{name(of, family)} needs eight leaves. Give it time to grow."
    :no_free_pot => "The pots are full. Plant or compost one first."
  }
}

expect plant.leaves_when_grown == 8

fn name(of: Garden, family: FamilyId) -> Text { of.families[family].name }

fn name_at(of: Garden, filled: Place) -> Text { name(of, of.plants[filled].family) }

// What the yellow ticket says.
pub fn ticket(of: Garden) -> Text {
  match advice.next(of) {
    :take_a_cutting(family, :ready(plot)) =>
      "{first_question(of, family)} Take a cutting from {place(plot)}, and find out."
    :take_a_cutting(family, source) => "{first_question(of, family)} {errand(source)}"
    :ride_away(family) =>
      "{name(of, family)} is aboard. Choose a stop on the line with very different weather."
    :plant_it(family) =>
      "{name(of, family)} hasn't been tried at this stop. You could plant it here."
    :make_room(family, how) => "{name(of, family)} hasn't been tried at this stop, but the bed is "
      + "full. {remedy(of, how)}"
    :free_a_pot(how) =>
      "All three pots are full, and a cutting or a seed will need one. {remedy(of, how)}"
    :let_it_grow(family) =>
      "Wait a day or ride on, and {name(of, family)} will grow leaves to suit this stop."
    :compare_more => "Same genes, different weather! Try the other wild plants away from home, "
      + "and look in the chart for charms that hold."
    :make_a_cross => "No wild plant is lovely everywhere. Grow two with different charms to "
      + "{plant.leaves_when_grown} leaves in one bed, and cross them."
    :cross_again => "One cross won't be enough. Cross a seedling with a plant that has the charm "
      + "it lacks, once both have {plant.leaves_when_grown} leaves in one bed."
    :follow_up(family, source) =>
      "{name(of, family)} has been lovely wherever you've tried it. {errand(source)}"
    :keep_breeding => "Seeds of one cross can differ, so raise a few from two plants with "
      + "{plant.leaves_when_grown} leaves in one bed. Test each where its parents did worst."
    :won(:lovely) => "The bunting is up! For the gold rosette, find all four charms at every stop: "
      + "two fickle genes can cover for each other."
    :won(:flawless) => "You've won the gold rosette. The line is yours to plant as you please."
  }
}

fn errand(source: Source) -> Text {
  match source {
    :aboard => "Carry it to the other stops."
    :ready(plot) => "Take cuttings from {place(plot)} to the other stops."
    :too_small => "Wait a day, since it needs {plant.leaves_when_grown} leaves to give a cutting."
    :away(station) => "Ride to {station.title} to fetch a cutting."
  }
}

fn remedy(of: Garden, how: Remedy) -> Text {
  match how {
    :compost(spare) => "Compost {name_at(of, spare)} in {place(spare)} to make room first."
    :dig_up => "Dig up a plant to make room first."
    :plant_out => "Plant one here to make room first."
    :ride_on => "Ride on, and look for room at another stop."
    :thin_out => "No stop has room, so compost a seedling or a spare plant."
  }
}

fn first_question(of: Garden, family: FamilyId) -> Text {
  if chart.row(of, family).at(of.tram) is some(form) and form.charms().size == 3 {
    "Three charms make {name(of, family)} lovely here, but are they its own, or the altitude's?"
  } else {
    "Are {name(of, family)}'s charms its own, or the altitude's?"
  }
}
