import icons { Icon }
import ./game
import ./views/line { Line }
import ./views/stop { Stop }

view Page() {
  <main class="page light">
    <Masthead/>
    <div class="board">
      <Line/>
      <div class="work"><Stop/></div>
    </div>
  </main>
}

view Masthead() {
  <header class="masthead">
    <h1>"Gardens Along the Tramline"</h1>
    <p class="day">"Day {game.current.day}"</p>
    <button disabled={game.ride.running} on.click={game.wait_a_day()}>
      <Icon name={icons.sunrise}/>
      "Wait a day"
    </button>
  </header>
}
