# Gardens Along the Tramline

A gardening game in a web page. You're the conductor of a mountain tram, with a flower bed at each
of five stops. Carry cuttings up and down to learn which of a plant's charms are its own and which
belong to the altitude, and then breed a family that's lovely at every stop.

    stet run --watch    # serves it at http://127.0.0.1:8080
    stet test           # some of the tests need Chromium
    stet release        # writes the site to site/dist

It's written in Stet, whose pages are experimental. It has been tried only in Chromium.

## How to play

- Press a plant to select it, and then take a cutting, dig it up, or cross it with another in the
  same bed. Whatever you take goes in one of the tram's three pots.
- Press a stop on the map to ride there, and an empty plot to plant a pot.
- The chart fills in as your plantings grow. Press a family's name to see what they tell you.
- There are four charms: a cushion's shape, silver, frills and flowers. Any three make a plant
  lovely. A family that's lovely at all five stops wins a rosette, and one that has every charm at
  all five wins gold.

The yellow ticket suggests what to do next, in a sentence or two. It names the plant that it means,
whichever is selected. If a full bed, full pots or a small plant is in the way, it says what to do
about that first, and while the tram moves it asks for nothing. The game is saved in the browser as
you go.

## What the brief left open

- A *family* is one wild plant or one seedling, with all the cuttings that descend from it.
- A planting is *tried* once it has spent a day in that stop's bed. The five wild plants that are in
  your beds at the start count as tried where they stand.
- Each stop on a ride is a day, and you can wait a day. A plant in a bed grows four leaves a day, and
  drops its oldest beyond 24. A plant in a pot rests.
- A plant needs eight leaves, and has to be in a bed, to give a cutting or a seed. A cutting has
  four leaves like its parent's newest, and costs the parent nothing.
- A plant has two genes for each charm. Each brings the charm always, never, or with cold, warmth,
  fog or sun, and the stronger of the two decides. So two fickle genes can cover for each other.
- A bed has five plots. Any plant can be composted, except the last of a wild family.

## The rules that it keeps

These are proved of the code in site/src/rules, for every garden and every move.

- A cutting has exactly its parent's genes.
- Moving a plant changes nothing about it, and no move changes any family's genes.
- A day's new leaves belong to the station whose bed the plant is in. Its older leaves stay as they
  were, until the oldest drop from a full plant. A plant in a pot doesn't change.
- The chart has a cell for a family at a stop if a plant of that family has been in that bed as a
  day passed, or began the game there, and not otherwise. The cell holds the form that the family's
  genes take at that stop.
- Of each pair of genes, a seed has one from its mother and one from its father.
- A move, a cutting or a cross is refused just when its conditions aren't met, and a refusal changes
  nothing. None of them disturbs any other plant.
- Composting is refused just when there's no such plant within reach, or it's the last of a wild
  family. A wild family never dies out.
- A row of the chart earns a rosette just when it shows three or more charms at all five stops.
- A plant that the ticket sends you to use is one that you have, and is where the ticket says. It
  suggests crossing a seedling only while you have one.
- The ticket suggests planting only with a plot free, a cutting or a cross only with a pot free, and
  a cutting from a plot only if that plant can give one. It calls a bed or the pots full only when
  they are, and its way to make room isn't refused and never costs you a family.
- When the ticket says that a family is untried here, or lovely wherever it's been tried, or that
  you've won a rosette, the chart agrees.

Those last three are about which advice is chosen. Putting it into words is only tested.

The types allow only three pots, five plots to a bed and one plant to a place. It's also proved that
New game erases nothing unless you've said yes, which rests on Stet's experimental model of a page.

These are only tested.

- Which form a set of genes takes in each station's weather.
- All that's drawn or written on the page. That includes drawing each leaf in the form of the
  station where it grew, and showing the chart's rows and the notes that follow from them.
- That the game can be won, and won with gold, and that no wild plant or first cross wins it.
- That seeds of one cross differ.
- The ticket's words, in 200 games played at random: that what they say of a plant is true, such as
  that it's lovely here, that a hint about crossing says what the parents need, and that they're the
  same whatever an untried planting would show. Which advice comes first is tested only
  by example, as is what it says on a ride.
- Saving, reloading, playing in two tabs at once, and fitting a phone's screen, where the bed has two
  rows and the stop's own ground runs behind both.

## The code

| In site/src | What it has |
|-|-|
| rules/ | Stations, genes, plants, the garden, the chart and the advice, with no vars or views |
| game.stet | The saved garden, the ride and the day's news |
| tending.stet | The selected plant, and what the buttons do with it |
| words.stet | The ticket's sentences, and those that several views share |
| views/ | The map, the stop, the tram, the chart and the dialogs |
| art/ | The SVG. Plants are drawn leaf by leaf from their genes, in botany.stet and plants.stet |

The page uses Stet's look, icons, dialogs, menus, toasts and tooltips, and extra/data_table for the
chart. It leaves out extra/sortable, since plots and pots are fixed places and not a list to put in
order, and extra/zoomable, since the whole mountain fits on the screen.
