import icons { Icon }
import widgets/dialog
import widgets/toasts
import widgets/tooltips
import ./game
import ./presses
import ./rules/garden { Garden }
import ./rules/plant { FamilyId }
import ./rules/weeding
import ./tending
import ./views/comparison { Comparison }
import ./views/family { Notebook }
import ./views/guide { Guide, Instructions }
import ./views/inspector { Inspector }
import ./views/line { Line }
import ./views/planner { Planner }
import ./views/prize { PrizeGiving }
import ./views/stop { Stop }
import ./views/tram { Tram }

const new_game_question = "Start a new game?"

// A garden is never thrown away without asking. The only other new one is for when there's no save
// that can be read.
claim before game.erase() { dialog.confirm(title: new_game_question) returned true }
claim never uses Garden.new except [game.erase, game.save]

// The last plant of a bred family is never composted or weeded out without asking.
claim before Garden.compost(it, place) {
  if it.has_last_seedling_at(place) { dialog.confirm returned true }
}

claim before Garden.weed(it) {
  if (any family: FamilyId { weeding.would_lose(it, family) }) { dialog.confirm returned true }
}

// No move is made on a garden that the player hasn't seen.
claim never uses Storage.set except [game.change, game.erase]

// Nor is the player told or asked anything of a garden without a look at the one that's saved.
claim before toasts.show(_) { game.change called or game.find_missed_save called }
claim before dialog.confirm(title) { title == new_game_question or game.catch_up returned false }

view Page() {
  <main class="page light" on.mount={presses.watch()}>
    <Masthead/>
    if game.is_save_lost {
      <p class="alert warning" role="alert">
        "Your saved garden couldn't be read, so this is a new one. If you play on, the old save "
        "will be set aside."
      </p>
    }
    <Guide/>
    <div class="board">
      <Line/>
      // Nothing can be tended while the tram is moving.
      <fieldset class="work" disabled={game.ride.running}>
        <Stop/>
        <div class="bench"><Inspector/><Tram/></div>
      </fieldset>
    </div>
    <Comparison/>
    <p class="sr-only" role="status">{tending.last_deed}</p>
    <Notebook/>
    <Planner/>
    <PrizeGiving/>
    <tooltips.Tooltips/>
    // Nothing is drawn in this. site/notices.css hangs the notices from it.
    <div class="notice-rail"></div>
    <toasts.ToastList/>
    <dialog.ConfirmDialog/>
  </main>
}

view Masthead() {
  var is_explaining = false

  <header class="masthead">
    <h1>"Gardens Along the Tramline"</h1>
    <button class="ghost" on.click={@is_explaining = true}>"How to play"</button>
    <button class="ghost" on.click={start_over()}>"New game"</button>
    <p class="day">"Day {game.current.day}"</p>
    <button class="wait" disabled={game.ride.running} on.click={game.wait_a_day()}>
      <Icon name={icons.sunrise}/>
      "Wait a day"
    </button>
  </header>
  if @is_explaining { <Instructions on.close={@is_explaining = false}/> }
}

action start_over() {
  skip if running

  detail = "Your families and your chart will be gone for good."
  if await dialog.confirm(new_game_question, detail, accept: "Start over", is_destructive: true) {
    game.erase()
    tending.put_down()
  }
}
