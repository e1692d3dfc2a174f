# Mistakes for planted_mistakes.py. Each has a title, its file in site/src and what should catch it,
# the text that's right, and the text to put in its place.

# These seven got past the first tests. They're rebuilt from the tests that were added for them.

A stalk's length follows silver
in art/plants.stet, caught by art/plants.tests
- live stalk = botany.stalk(seat, form.cushion)
+ live stalk = botany.stalk(seat, form.silver)

A leaf's ruffles follow its flowers
in art/botany.stet, caught by art/plants.tests
- frill = amount(form.frill)
+ frill = amount(form.bloom)

A flower has only its mother's color
in art/plants.stet, caught by art/plants.tests
- petal_color(form.petals.second)
+ petal_color(form.petals.first)

Every seed has the same luck
in game.stet, caught by tending.tests
- Random.below(65_536)
+ Random.below(1)

The sign gives the sun as the cold
in views/stop.stet, caught by views/line.tests
- level={station.cold}
+ level={station.sun}

The map's tram stays at the summit
in views/line.stet, caught by views/line.tests
- mountain.position(game.current.tram)
+ mountain.position(:summit)

A second cross goes unnoticed
in rules/advice.stet, caught by views/guide.tests
- { :keep_breeding } else
+ { :cross_again } else

# The rules.

The weaker gene decides
in rules/genes.stet, caught by a proof
- max(pair.first.level_at
+ min(pair.first.level_at

Middling weather brings a charm
in rules/stations.stet, caught by a proof
- pub const strong = 3
+ pub const strong = 2

A gene for fog answers to the cold
in rules/stations.stet, caught by a proof
- :fog => @fog
+ :fog => @cold

Silver is read as frills
in rules/genes.stet, caught by a proof
- frill: stronger(@frill, station)
+ frill: stronger(@silver, station)

Fallen leaves aren't counted
in rules/plant.stet, caught by a proof
- @fallen += dropped
+ @fallen += 0

The chart drops a family with one planting
in rules/chart.stet, caught by a proof
- it.tried().size > 0
+ it.tried().size > 1

The hearts are the worst family's
in rules/chart.stet, caught by a proof
- .max() else 0
+ .min() else 0

A note blames weather that would take a third gene
in rules/chart.stet, caught by a proof
- @shows(charm, station) == is_strong
+ @shows(charm, station) or not is_strong

Renaming does nothing
in rules/garden.stet, caught by a proof
- @families[family].name = name
+ _ = name

A name is taken only if it's spelled the same
in rules/garden.stet, caught by a proof
- names.key(it.name) == names.key(name) { fail
+ it.name == name { fail

A seed passes over a name that's free
in rules/names.stet, caught by a proof
- var number = from
+ var number = from + 1

A move takes a day
in rules/garden.stet, caught by a proof
- @plants[to] = moved
+ @plants[to] = moved; @day = @day / 2 + 1

Composting renames the family
in rules/garden.stet, caught by a proof
- _ = @plants.swap_remove(place)
+ _ = @plants.swap_remove(place); @families[family].name = "Gone"

A seed's parents are both its mother
in rules/garden.stet, caught by a proof
- genes: seed, parents })
+ genes: seed, parents: Parents { mother: parents.mother, father: parents.mother } })

A view reads a gene
in views/tram.stet, caught by the compiler
- if plant.is_grown() {
+ if game.current.families[plant.family].genes.bloom.first == :steady {

Waiting erases the garden
in game.stet, caught by the compiler
- pass_day(@current.tram) catch refusal { refuse(refusal) }
+ @save.slot.set(Garden())

# Leaks that the compiler allows, since they let a day pass in a copy of the garden.

The hearts count tomorrow's plantings
in views/guide.stet, caught by hidden.tests
- chart.hearts(lookups.rows)
+ chart.hearts([game.current].flat_map(it => { var next = copy it; next.pass_day(it.tram); chart.rows(next) }))

The notes and the chart's pictures are tomorrow's
in lookups.stet, caught by hidden.tests
- { chart.row(game.current, family) } else
+ { var next = copy game.current; next.pass_day(next.tram); chart.row(next, family) } else

A plant is drawn as it will look tomorrow
in art/plants.stet, caught by hidden.tests
- form = garden.leaf_form(plant.family, plant.leaves[position])
+ var next = garden; next.pass_day(next.tram); form = next.form_seen(plant.family, next.tram) else next.leaf_form(plant.family, plant.leaves[position])

A seed is drawn by its genes
in art/plants.stet, caught by hidden.tests
- { <Seed/> }
+ { <g class.silver={{ var next = garden; next.pass_day(next.tram); next.form_seen(plant.family, next.tram) is some(form) and form.is_lovely() }}><Seed/></g> }

# The page.

Old leaves take the newest's form
in art/plants.stet, caught by tending.tests
- plant.leaves[position])
+ plant.leaves[plant.leaves.size - 1])

Leaves are all one breadth
in art/botany.stet, caught by art/botany.stet
- (half_width(form.blade.first) + half_width(form.blade.second)) / 2.0
+ half_width(:oval)

A leaf's breadth is only its mother's
in art/botany.stet, caught by art/botany.stet
- half_width(form.blade.second)
+ half_width(form.blade.first)

Flowers come in middling weather
in art/botany.stet, caught by art/botany.stet
- form.bloom >= strong
+ form.bloom >= strong - 1

Middling weather is drawn as a charm
in art/botany.stet, caught by art/botany.stet
- 2    => 0.16
+ 2    => 0.88

A leaf's color follows its cushion
in art/plants.stet, caught by art/plants.tests
- botany.shade(form.silver, seat)
+ botany.shade(form.cushion, seat)

A flower floats off its stalk
in art/plants.stet, caught by art/plants.tests
- placement(botany.stalk(seat, form.cushion))
+ placement(botany.stalk(seat, form.silver))

A tuft on the map has its oldest leaf's color
in views/line.stet, caught by views/line.tests
- plant.leaves.last()
+ plant.leaves.first()

The day's news tells of old plantings too
in news.stet, caught by views/comparison.tests
- filter(it => not known.has(it))
+ filter(it => known.size < today.trials.size)

The day's news stops at its first planting
in news.stet, caught by views/comparison.tests
- toasts.show(lines.join(
+ toasts.show(lines[..1].join(

The chart's cells are lovely with two charms
in views/planting.stet, caught by views/comparison.tests
- if form.is_lovely() { <span
+ if form.charms().size >= 2 { <span

The chart hides a family with one plant in a pot
in views/comparison.stet, caught by views/comparison.tests
- places_of(row.family).size
+ places_of(row.family).count(place => place is :bed(_, _))

A note calls warmth cold
in words.stet, caught by views/family.tests
- :warmth => "warm"
+ :warmth => "cold"

A note names only its first suspect
in words.stet, caught by words.tests
- kinds = weathers.map(
+ kinds = weathers[..1].map(

A note is settled after four stops
in words.stet, caught by words.tests
- tried == Station.all.size
+ tried >= Station.all.size - 1

A cutting is refused for the wrong reason
in rules/garden.stet, caught by rules/garden.tests
- fail Refusal.not_in_a_bed
+ fail Refusal.too_small

A cross swaps its parents
in tending.stet, caught by tending.tests
- game.cross(one, other)
+ game.cross(other, one)

Only the charms' first coins are tossed
in game.stet, caught by tending.tests
- Random.below(65_536)
+ Random.below(256)

Renaming falls on the wrong family
in game.stet, caught by views/family.tests
- it.rename(family, name)
+ it.rename(it.families.size - 1, name)

A plant's history runs its stops together
in rules/plant.stet, caught by rules/plant.stet
- if runs.last()?.station != leaf {
+ if not runs.any(run => run.station == leaf) {

Only one of two winners gets a rosette
in news.stet, caught by views/prize.tests
- if not @winners.has(trial.family) {
+ if @winners.is_empty() {

A tab that's behind acts on a garden that it hasn't shown
in game.stet, caught by game.tests
- if it != shown {
+ if it.day != shown.day {

A move is saved without a look at what was showing
in game.stet, caught by the compiler
- { change(it => it.move(from, to)) }
+ { @save.slot.change(it => it.move(from, to)) }

The last of a bred family is composted without asking
in tending.stet, caught by a proof
- if game.current.is_bred(family) and
+ if not game.current.is_bred(family) and

The ticket says to ride on, with no room anywhere
in rules/advice.stet, caught by a proof
- Station.all.any(station => has_room(
+ Station.all.any(station => not has_room(

Two spaces make a new name
in rules/names.stet, caught by rules/names.stet
- spaced = single_spaced(name)
+ spaced = Text(name)

The pots are numbered from the right
in rules/places.stet, caught by views/marker.tests
- :pot(pot) => pot + 1
+ :pot(pot) => 3 - pot

Notices hang from the top of the page
in ../notices.css, caught by notices.tests
- inset: anchor(--work top)
+ inset: 0

Notices scroll away with the sky
in ../notices.css, caught by notices.tests
- position: sticky
+ position: relative

# The planner.

A seedling tells nothing of its father
in rules/deduction.stet, caught by rules/deduction.tests
- @narrow_parent(parents.father, seedling, parents.mother)
+ @narrow_parent(parents.mother, seedling, parents.father)

News of a mother doesn't reach her seedlings
in rules/deduction.stet, caught by a proof
- if has_news[seedling] or has_news[parents.mother] or has_news[parents.father] {
+ if has_news[seedling] or has_news[parents.father] {

Likely needs both parents
in rules/forecast.stet, caught by a proof
- station)) or his.all(
+ station)) and his.all(

The worst match is dropped
in rules/worst_match.stet, caught by rules/odds.tests
- kept.retain(it => not is_below(tally, it))
+ kept.clear()

A chance is exact if one parent is known
in rules/odds.stet, caught by a proof
- is_complete(mother) and is_complete(father)
+ is_complete(mother) or is_complete(father)

The planner gives the rosette's chance as gold's
in views/outlook.stet, caught by views/planner.tests
- odds.of_winning(:flawless, mother, father)
+ odds.of_winning(:lovely, mother, father)

A planned cross names the second family first
in views/planner.stet, caught by views/planner.tests
- tending.cross(mother, father)
+ tending.cross(father, mother)

A planned cross is made on a ride
in views/planner.stet, caught by views/planner.tests
- if @missing.is_empty() and @readiness
+ if @readiness

A dialog takes the notices' strip
in ../notices.css, caught by notices.tests
- inset-block: var(--strip) 8px;
+ inset-block: 0 var(--strip);

# Weeding.

Weeding takes a plant that's untried here
in rules/weeding.stet, caught by a proof
- is some(form) and not form.is_lovely()
+ is none or of.form_seen(it.family, of.tram) is some(form) and not form.is_lovely()

Weeding goes by a plant's newest leaf
in rules/weeding.stet, caught by rules/weeding.tests
- of.form_seen(it.family, of.tram)
+ of.form_seen(it.family, it.leaves.last() else of.tram)

Two wild plants in one bed are each other's spare
in rules/weeding.stet, caught by a proof
- other.number() > place.number()
+ other.number() != place.number()

Weeding empties the pots
in rules/garden.stet, caught by a proof
- => not weeds.has(place))
+ => not weeds.has(place) and place is :bed(_, _))

One bred family is weeded out without asking
in tending.stet, caught by a proof
- if not lost.is_empty() {
+ if lost.size > 1 {

A yes to weeding outlasts another tab's move
in game.stet, caught by weeding.tests
- if it != seen {
+ if it.day != seen.day {

The notice of a weeding names only the first plant
in words.stet, caught by weeding.tests
- gone.join(", ")
+ gone[..1].join(", ")

Weed this bed is hard against the plots
in views/stop.css, caught by weeding.tests
- padding: 20px 14px 8px;
+ padding: 0 14px 8px;

# Second presses, saves and tabs that are behind.

A second press counts after one second
in presses.stet, caught by presses.tests
- second_press_time = 2s
+ second_press_time = 1s

A second press has to be on the same pixel
in presses.stet, caught by presses.tests
- second_press_reach = 24.0
+ second_press_reach = 0.5

A second press can weed
in views/stop.stet, caught by presses.tests
- class="weed costly"
+ class="weed"

A second press anywhere is dropped
in presses.stet, caught by presses.tests
- second_press_reach = 24.0
+ second_press_reach = 2400.0

An earlier version's save is ignored
in saves.stet, caught by saves.tests
- "garden") is none
+ "garden") is not none

A refusal is given without a look at the saved garden
in game.stet, caught by a proof
- if find_missed_save() { Refusal.out_of_date } else { lack }
+ lack

The planner refuses in a tab that's behind, and stays behind
in views/planner.stet, caught by game.tests
- game.ignore_press()
+ return

The date has room for only two digits
in app.css, caught by date.tests
- "Day 000"
+ "Day 00"
