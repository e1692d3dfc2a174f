// The prize-giving, when a family has just been seen to be lovely at every stop.
import widgets/dialog
import ../art/prizes { Rosette }
import ../game
import ../lookups
import ../news
import ../words
import ./gallery { Gallery }

pub view PrizeGiving() {
  if news.winners.first() is some(winner)
      and lookups.row(winner) is some(row)
      and row.rosette() is some(kind) {
    <dialog.AlertDialog key={winner} class="prize" aria-label="A rosette" on.close={news.applaud()}>
      <Rosette kind={kind} size={72}/>
      <h2>
        <em>{game.current.families[winner].name}</em>
        if kind == :flawless { " is flawless at every stop" } else { " is lovely at every stop" }
      </h2>
      <p class="pedigree">
        "{words.origin(game.current, winner)}, charted on day {game.current.day}"
      </p>
      <Gallery row={row}/>
      <p>
        if kind == :flawless {
          "All four charms, from the orchard to the snow. There's no finer plant on any line."
        } else {
          "Passengers are missing their stops to look at it. The gold rosette takes all four charms at all five."
        }
      </p>
      <button class="primary" on.click={news.applaud()}>"Keep gardening"</button>
    </dialog.AlertDialog>
  }
}
