import icons { Icon }
import widgets/dialog
import widgets/toasts
import ./game
import ./tending
import ./views/comparison { Comparison }
import ./views/family { Notebook }
import ./views/inspector { Inspector }
import ./views/line { Line }
import ./views/prize { PrizeGiving }
import ./views/stop { Stop }
import ./views/tram { Tram }

view Page() {
  <main class="page light">
    <Masthead/>
    <div class="board">
      <Line/>
      // Nothing can be tended while the tram is moving.
      <fieldset class="work" disabled={game.ride.running}>
        <Stop/>
        <div class="bench"><Inspector/><Tram/></div>
      </fieldset>
    </div>
    <Comparison/>
    <p class="sr-only" role="status">{tending.news}</p>
    <Notebook/>
    <PrizeGiving/>
    <toasts.ToastList/>
    <dialog.ConfirmDialog/>
  </main>
}

view Masthead() {
  <header class="masthead">
    <h1>"Gardens Along the Tramline"</h1>
    <p class="day">"Day {game.current.day}"</p>
    <button disabled={game.ride.running} on.click={game.wait_a_day()}>
      <Icon name={icons.sunrise}/>
      "Wait a day"
    </button>
  </header>
}
