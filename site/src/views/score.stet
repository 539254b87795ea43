// A tally in a few words, with a bar of its verdicts.
import ../rules/tally { Tally }
import ../words

pub view Score(tally: Tally) {
  <span class="score">
    if tally.judged() > 0 {
      <b>{words.percent(tally.percent_gained())}</b>
      " {tally.gained.with_commas()} of {tally.judged().with_commas()} gained"
    } else if tally.unjudged > 0 {
      "{tally.unjudged.with_commas()} unjudged"
    } else {
      "No trips"
    }
    <span class="bar">
      <i class="gained" style.flex-grow={tally.gained}></i>
      <i class="lost" style.flex-grow={tally.lost}></i>
      <i class="unjudged" style.flex-grow={tally.unjudged}></i>
    </span>
  </span>
}
