// The day's news: a notice of what a day has added to the chart, and the prizes that it has won.
import widgets/toasts
import ./rules/chart
import ./rules/garden { Garden, Trial }
import ./rules/plant { FamilyId }
import ./words

// The families that have just earned a rosette, and are waiting to be given it.
pub var winners: List<FamilyId> = []

// Tells the player of each planting that wasn't `known` yesterday. They share one notice, since
// only three can show at once, and a bed can bring five.
pub fn tell(today: Garden, known: Set<Trial>) {
  var lines = List<Text>()
  for trial in today.trials.filter(it => not known.has(it)) {
    if chart.row(today, trial.family).rosette() is none {
      lines.push(words.planting(today, trial))
    } else if not @winners.has(trial.family) {
      @winners.push(trial.family)
    }
  }

  if not lines.is_empty() {
    toasts.show(lines.join("\n"), duration: 3s + 2s * lines.size)
  }
}

pub fn applaud() {
  if not @winners.is_empty() { _ = @winners.remove(0) }
}

pub fn call_off_prizes() { @winners = [] }
