# Gardens Along the Tramline

A gardening game in a web page. You're the conductor of a mountain tram, with a flower bed at each
of five stops. Carry cuttings up and down to learn which of a plant's charms are its own and which
belong to the altitude, and then breed a family that's lovely at every stop.

    stet run --watch    # serves it at http://127.0.0.1:8080
    stet test           # some of the tests need Chromium
    stet test --scripts # also runs test/, which drives the built page with node 22 and Chromium
    stet release        # writes the site to site/dist

It's written in Stet, whose pages are experimental. It has been tried only in Chromium.

## How to play

- Press a plant to select it, and then take a cutting, dig it up, or cross it with another in the
  same bed. Whatever you take goes in one of the tram's three pots.
- Press a stop on the map to ride there, and an empty plot to plant a pot.
- Press Weed this bed to compost the plants in it that aren't lovely at this stop.
- Plots are marked 1 to 5 and pots 1 to 3, and the ticket and the menus call them by those numbers.
- The chart fills in as your plantings grow. Press a family's name to see what they tell you.
- Press Plan a cross, by the chart or in a family's notes, to see what two families could give.
- There are four charms: a cushion's shape, silver, frills and flowers. Any three make a plant
  lovely. A family that's lovely at all five stops wins a rosette, and one that has every charm at
  all five wins gold.

The yellow ticket suggests what to do next, in a sentence or two. It names the plant that it means,
whichever is selected. If a full bed, full pots or a small plant is in the way, it says what to do
about that first, and while the tram moves it asks for nothing. The game is saved in the browser as
you go. If a tab has missed another's moves, as a frozen one can, any press that would make a move,
ask about one or be refused does nothing but bring it up to date, and says so. New game is the
exception, and erases whatever is saved.

A press can put another button under your finger. So Compost, Weed this bed and the yes to a
question silently ignore a press that's within two seconds and 24 pixels of one on anything else.
Any other press counts at once, and so does a key.

The day's news and refusals come as notices, which hang in the sky of the stop's picture, or at the
top of the window once that has scrolled away. With the page scrolled to the top, at any width from
360 pixels, none covers the ticket, a stop's button or Wait a day, and no button moves for one. A
browser without CSS anchor positioning puts them at the foot of the window instead.

While a dialog is open, notices have a strip of their own above it instead, so that none covers its
buttons. The newest comes first, and the strip scrolls if they don't all fit.

Wait a day keeps its place as the days pass, at any width from 360 pixels, up to day 999.

In high contrast, the words and the buttons take your colors, and the pictures keep their own. A lit
charm is still a colored disc, a lovely planting has a thick border, and hearts and pips are full or
hollow.

## What the brief left open

- A *family* is one wild plant or one seedling, with all the cuttings that descend from it.
- A planting is *tried* once it has spent a day in that stop's bed. The five wild plants that are in
  your beds at the start count as tried where they stand.
- Each stop on a ride is a day, and you can wait a day. A plant in a bed grows four leaves a day, and
  drops its oldest beyond 24. A plant in a pot rests.
- A plant needs eight leaves, and has to be in a bed, to give a cutting or a seed. A cutting has
  four leaves like its parent's newest, and costs the parent nothing.
- A plant has two genes for each charm. Each brings the charm always, never, or with cold, warmth,
  fog or sun, and the stronger of the two decides. So two fickle genes can cover for each other.
- A bed has five plots. Any plant can be composted, except the last of a wild family.

## Saving

Each move is saved at once, and is on disk a moment later. One that's two seconds old outlasts a
killed browser. These limits remain:

- A move from the last two seconds may be lost, or an older one if the disk has stalled. A power
  cut hasn't been tried.
- After a crash, the page may show an older garden for a moment before the latest comes back. A move
  that's made in that moment is replaced by it.
- The copy that outlasts a crash is in IndexedDB. A browser that refuses that can still lose a minute
  of moves, and a private window keeps nothing once it's closed.
- A game from an earlier version opens as it is. Its first move saves it in a new place, and the old
  save is left alone and never shown again. So reload any tab that's still on an earlier version,
  since from then on it has a separate game. The two saves share about 5 MB, which holds a game of
  some 6,000 families twice over.

## Weeding

Weed this bed composts each plant in this bed whose family the chart shows as not lovely at this
stop. Its old leaves don't count, and nor do other stops. One notice names what went, in the order
of the plots, or says "Nothing to weed here." The rest keep their plots, no day passes, and the chart
keeps its plantings. Like any tending, it's saved at once, and waits for the tram to stop.

Three older rules come first:

- An untried planting is never given away. So a plant whose family hasn't been tried at this stop
  stays, however it will turn out, and whatever the planner can deduce.
- No wild family dies out. If all of one's plants would go, the one in the highest-numbered plot
  stays. The notice doesn't mention it, but How to play does.
- A bred family is lost only after a yes. If weeding would take the last plants of any, one question
  names them all. A no weeds nothing, and so does a yes if another tab has changed the garden since.

## Planning a cross

The page reasons from your plantings, and from who is whose parent, and from nothing else. A
deduction isn't a planting, and planning changes nothing until you make the cross.

- For each charm, a family has one of the 21 pairs of always, cold, warmth, fog, sun and never. A
  pair is struck out if it disagrees with a planting, if the family's parents couldn't give it, or
  if it couldn't have given one of the family's seedlings. That's repeated until nothing more goes.
  Lost families count, and two parents are treated separately, even if they're one family.
- The notes give "cold + fog" if one pair remains, "sun + ?" if all that remain share that gene, and
  otherwise "? + ?".
- A *possible seed* takes, for each charm, one gene from a remaining pair of each parent. A charm at
  a stop is Sure if every possible seed shows it, and Never if none does. Otherwise it's Likely if
  all of one parent's remaining pairs show it, and else Unknown.
- "At best" is the most stops at which any one possible seed is lovely. The Cross menu gives it too.
- A prize has "no chance" if no possible seed wins it. Otherwise its chance is the lowest that the
  parents' remaining pairs give, with "at least" unless all their genes are known, or "not known" if
  that's zero. Gold counts as a rosette.
- Make this cross uses each family's lowest-numbered plant of eight leaves or more in this bed, or
  the lowest two for one family. If it can't, it says all that's missing. Like any tending, it waits
  for the tram to stop.
- From the chart, the planner opens on the last pair that was chosen since the page loaded. From a
  family's notes it opens with just that one. It lists the pair's seedlings ten to a page.
- A save is turned away if a seedling has genes for a charm that its parents couldn't have given it.

## Names

- A family can't be given a name that another has, living or lost. The refusal shows beside the box,
  and what was typed stays there. A family can be renamed to its own name, to change its capitals.
- Two names are the same if they differ only in capitals, or in how many spaces are between their
  words. Capitals go by Unicode's default rules, in which ß is ss, and any kind of space is a space.
  Other look-alikes are allowed, such as a Cyrillic о for a Latin o, an invisible character, or an
  accent that's typed apart from its letter.
- Seeds are named in a fixed order. One whose name is taken gets the first free one after it, so a
  cross is never refused over a name.
- An old save may have two families of one name. It opens as it is, and either can be renamed.
  Neither can respell the name while the other still has it.

## The rules that it keeps

### Proved

These are proved of the code in site/src/rules, for every garden and every move.

Plants and moves:

- A charm shows at a stop just when one of its two genes brings it there: always, or with cold
  (Cloud Gate and the Summit), warmth (Orchard Halt and Fern Bridge), fog (Fern Bridge and Cloud
  Gate) or sun (Orchard Halt, Larch Meadow and the Summit). Its strength is the stronger gene's. The
  weather changes neither the petals' colors nor a leaf's breadth. Three charms or more are lovely.
- A cutting has exactly its parent's genes, and four leaves like its parent's newest.
- Moving a plant changes nothing about it, and no move changes any family's genes or parents.
- A day's four new leaves belong to the station whose bed the plant is in. Its older leaves stay as
  they were, until the oldest drop beyond 24. A plant in a pot doesn't change.
- Only a passing day changes the date or moves the tram, which goes one stop at most. Only a cross
  adds a family, and it adds one. Only renaming changes a name.
- A seed's recorded parents are the families of the two plants that were crossed. Of each pair of
  genes, it has one from its mother and one from its father.
- A plant can be moved just when it's within reach, in a pot or this stop's bed, and is going to an
  empty place within reach.
- A cutting or a cross can be made just when a pot is free, and each parent is in this bed with eight
  leaves or more. A cross takes two plants.
- Any plant within reach can be composted, except the last of a wild family. There are five wild
  families, and none ever dies out.
- Moving, taking a cutting, crossing and composting disturb no other plant. When the rules refuse
  one, nothing changes, and their reason is true.

Names:

- Renaming gives that family the name that was typed, less the spaces round it, and changes no
  other. It's refused just when there's no such family, the name isn't 1 to 24 characters, none
  of it shows, or another family has it. In that last case it quotes the other family's spelling.
- No move gives a family a name that another has. A seed gets the first free name, counting from its
  own turn in the order.
- That order is only tested, and so is telling which names are the same, and which characters show.

Weeding:

- It takes just the plants in this bed that the chart shows aren't lovely here, but spares the last
  of a wild family. So it never takes one that's lovely at this stop, or touches a pot or another
  bed. If there's none to take, it changes nothing.
- It reports just the plots that it emptied, once each and in order. Putting names to those in the
  notice is only tested.
- The families that it's said to lose are just those that it would leave with no plant. No move but
  weeding and composting loses one.

The chart and the notes:

- The chart has a cell for a family at a stop if a plant of that family has been in that bed as a
  day passed, or began the game there, and not otherwise. The cell holds the form that the family's
  genes take at that stop. Each family with a cell has one row, and no other has any. Which rows are
  on screen is only tested: there are ten to a page, and lost families are hidden until you ask.
- A row's score is how many of its cells are lovely, and the hearts are the best score.
- A row earns a rosette just when it shows three or more charms at all five stops, and gold just
  when it shows all four.
- A family's notes agree with its row. They call a charm the plant's own just when it has shown at
  all five stops. That needn't mean an "always" gene, since fog and sun together cover the line too.
- They say that a charm belongs to the altitude just when it has shown at one tried stop and not at
  another. They then name just the weathers that could explain it, given two genes. Those include
  the real cause wherever it was seen, and with all five stops tried, only the real ones are left.

Untried plantings:

- The rules tell the page how a family looks only at a stop where it has been tried.
- However the untried plantings would turn out, the chart, the notes, the advice and the planner's
  answers are the same, and weeding takes the same plants.

The advice:

- A plant that the ticket sends you to use is one that you have, and is where the ticket says. It
  suggests crossing a seedling only while you have one.
- The ticket suggests planting only with a plot free, a cutting or a cross only with a pot free, and
  a cutting from a plot only if that plant can give one. It calls a bed or the pots full only when
  they are. Its way to make room isn't refused, and it never picks the last of a family to compost.
- It says to ride on for room only if another stop has a free plot. It leaves you to choose what to
  compost only when every plot and pot is taken, and then there's a plant within reach that can go.
- When the ticket says that a family is untried here, or lovely wherever it's been tried, or that
  you've won a rosette, the chart agrees.

The planner:

- A pair of genes is struck out just when "Planning a cross" says so: by a planting, by the family's
  parents or by its seedlings. A family's true pair is never struck out.
- A gene is named just when every remaining pair has it. Whether it's named twice, as in
  "cold + cold" and not "cold + ?", is only tested.
- Each mark, "At best" and each chance is what "Planning a cross" says, for the pairs that remain.
- No seed that two families can really give contradicts a Sure, a Never, "At best" or "no chance".
  Where the mark is Likely, one parent really shows the charm. The true chance is never under an
  "at least", and equals one without it. The true chance here counts the 256 ways that the genes can
  fall. That the coins make those equally likely is only tested.
- The families that it offers are just those with a plant. The seedlings that it lists are just
  those of the two, in either order, with the newest first.
- It finds plants to cross just when this bed has two that are fit and a pot is free, and takes the
  lowest-numbered. Otherwise it gives at least one reason, and each is true. That it gives all of
  them is only tested.

The types allow only three pots, five plots to a bed and one plant to a place. The compiler lets
only rules/garden.stet name a family's genes, or work out a form from them.

Three things are also proved of the page, by Stet's experimental model of one:

- A save that can be read is replaced by a new game only after a yes to "Start a new game?". That
  erases whatever is saved, even another tab's moves that this one hasn't shown. That an earlier
  version's save is found and carried on is only tested.
- The last plant of a bred family is composted or weeded out only after a yes. That the question
  names the right family is only tested.
- The game shows no notice, and asks no question but New game's, without first checking whether the
  tab is behind. That the check is right, and that such a tab says just that, is only tested. So are
  the refusals in the Cross menu and the planner.

### Where the proofs stop

- They end at the rules' answers: which row, finding, advice or forecast is chosen. Drawing those or
  putting them into words is only tested, a chance's lowest terms included. So is passing the right
  plant or family from a button to the rules.
- When you plant or dig up, it's the page that looks for the pot or the free plot. Its refusals, that
  the pots are empty or full or the bed is full, are only tested.
- A move, a cutting, a cross, composting, weeding and renaming are proved never to panic, and so is
  working out the rows, the findings, the advice, the genes, the marks, the best and the chances.
  For the rest, such as passing a day, the proofs are about calls that return. Passing a day does
  panic if a save is edited to the last day, 2^56.
- A view could still get at an untried planting in a roundabout way, such as by passing a day in a
  copy of the garden, or reading the genes out of its saved text. Only the tests below would catch
  that.

### Checked as it runs

- A save is turned away if it breaks a rule of the garden, as one does that has a plant with no
  family, a sixth wild family, a seedling with genes that its parents couldn't give, or a leaf from
  a planting that isn't on record. The page then opens on a new garden without asking, and says so.
  The first move copies the old save to "garden.unread" in the browser's storage, or leaves it where
  it is if an earlier version saved it. The page has no way to bring it back.
- A move is made only if the saved garden is the one that's showing. The compiler lets nothing but
  New game save without that check.
- A bed is weeded only if the garden is still the one in which the button was pressed.
- Each time that a leaf is drawn, its planting has to be on record.

### Only tested

- Which genes the wild plants have, and each stop's exact weather, beyond which kinds are strong.
- All that's drawn or written on the page. That includes drawing each leaf in the form of the
  station where it grew. The chart's first page, the hearts and the day's news are compared with a
  plain model, in up to 20 games played at random, and the news for up to five plantings in a day.
- That the page gives away no untried planting. It's opened on two gardens that differ only in their
  hidden genes. Its words, the notes and the day's news are compared in up to 12 random games, and
  the planner and the Cross menu in six. The drawings of the chart, the bed, and a seed and a
  cutting in their pots are compared in one garden, and so is weeding.
- That planning saves nothing, and that no cross is made on a ride. The planner's rules can only
  read the garden. The remaining pairs, the marks, the best and the chances are also compared with
  plain models, which grow every seed. That no pair is listed twice rests on those.
- That weeding is saved at once and waits for the tram, and that its button is at least 14 pixels
  from every plot and pot, at four widths from 360, by mouse or by touch. Weeding is also compared
  with composting by the chart one plant at a time, in 30 games played at random.
- That a second press at one spot loses no plant, by finger or mouse at widths from 360, when the
  first was on a button, a menu, a dialog or a notice. A new button that can cost a plant is covered
  only if it has the class `costly`.
- That the game can be won, and won with gold, and that no wild plant or first cross wins it.
- That seeds of one cross differ, and can get either gene of every pair.
- The ticket's words, in 200 games played at random: that what they say of a plant is true, such as
  that it's lovely here, that a hint about crossing says what the parents need, and that they're the
  same whatever an untried planting would show. Which advice comes first is tested only
  by example, as is what it says on a ride.
- Saving, reloading, playing in two tabs at once, and fitting a phone's screen, even with the
  longest names. There the bed has two rows, and the stop's own ground runs behind both.
- High contrast, in Chromium's emulation of it, light and dark. A new game's marks are read from its
  pixels. On five screens at two widths, each state that a view gives an element has to change its
  pixels at least three quarters as much as in the ordinary colors, and all the words have to have a
  contrast of 4.5 to 1. Notices are left out of that.
- That a move of each kind outlasts a real Chromium that's killed two seconds later, with two tabs
  open, starting from an earlier version's save.
- That the date moves neither Wait a day nor a stop's button, on six days up to 999, at 72 widths
  from 360, by mouse or by touch.
- That each plot and pot shows the number that the ticket and the menus use for it, clear of every
  name. Both get it from one function.
- That notices keep off the ticket, the stops and Wait a day, in 33 windows from 360 by 320 pixels
  to 1920 by 1000, and that they stay in sight as the page scrolls. That they keep off every dialog,
  from 360 by 320 pixels to 1920 by 800, and that the planner fits 360 with the longest names.

The planner's speed is measured by hand. With 300 families, in four kinds of pedigree, the notes,
the Cross menu and each step of a plan were drawn within 0.2 seconds. With 3,000 it was 0.7.

To check the checks, `slow/planted_mistakes.py` plants each mistake from slow/mistakes.txt in a copy
of the project, and fails unless it's caught. That takes some 30 minutes, so the gate doesn't run it.
It first sees that each check passes with nothing planted. The proofs get the gate's search and no
time limit, and a run that's cut short is marked UNSURE, which isn't a catch.

## The code

| In site/src | What it has |
|-|-|
| rules/ | Stations, genes, plants, the garden, weeding, the chart and the advice, with no vars or views |
| rules/, for the planner | deduction (the genes), forecast (the marks and the best), odds and tallies (the chances), and pairing (which plants) |
| game.stet | The saved garden, the ride and the day's news |
| tending.stet | The selected plant, and what the buttons do with it |
| presses.stet | The guard against a second press at one spot |
| words.stet | The ticket's sentences, and those that several views share |
| views/ | The map, the stop, the tram, the chart and the dialogs |
| art/ | The SVG. Plants are drawn leaf by leaf from their genes, in botany.stet and plants.stet |

The page uses Stet's look, icons, dialogs, menus, toasts and tooltips, and extra/data_table for the
chart, the forecast and the seedlings. It leaves out extra/sortable, since plots and pots are fixed
places and not a list to put in order, and extra/zoomable, since the whole mountain fits on the
screen. The planner's parents are chosen from plain selects and not widgets/combobox, since at most
28 families are alive. Notices are placed by CSS, and not by widgets/floating, whose panel would
move back over the stops to fit in a short window.
