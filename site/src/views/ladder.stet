// The ladder has a rung for each hop, with the waits between them.
import icons { Icon }
import ../desk
import ../folding
import ../rules/hop { Hop }
import ../rules/sender_wording { sender_as_seen }
import ../rules/wording { length, signed_length }
import ../shown_zone { Zone }
import ./date_rung { DateRung }
import ./gap { Gap }
import ./hop_rung { HopRung }
import ./run_rung { RunRung }

pub view Ladder() {
  <section class="panel ladder">
    <header class="row">
      <hgroup>
        <h2>"Hop by hop"</h2>
        <p>"These are the Received lines from the bottom up. What's shaded is unverified."</p>
      </hgroup>
      <ZoneChoice/>
    </header>
    <ol>
      if desk.journey.origin.date != :missing {
        <DateRung/>
        <Gap index={0}/>
      }
      for index, hop in desk.journey.hops key index {
        if index > 0 and not folding.folds.hides_wait_before(index) { <Gap index={index}/> }
        if index == desk.journey.border { <Border hop={hop}/> }
        if folding.folds.run_at(index) is some(run) and run.first == index { <RunRung run={run}/> }
        if not folding.folds.hides_hop(index) {
          <HopRung key={hop.field.value} index={index} hop={hop}/>
        }
      }
    </ol>
    <Sum/>
  </section>
}

view ZoneChoice() {
  <div class="segmented" role="group" aria-label="Show times in">
    for zone in Zone.all {
      <button aria-pressed={zone == shown_zone.zone} on.click={shown_zone.choose(zone)}>
        {zone.label}
      </button>
    }
  </div>
}

view Border(hop: Hop) {
  <li class="border">
    <Icon name={icons.shield_check}/>
    <p>
      <strong>"Trust ends here. "</strong>
      "Your server got it from {sender_as_seen(hop)}. Everything earlier is only claimed."
    </p>
  </li>
}

view Sum() {
  waits = desk.journey.waits
  (some(first), some(last), some(overall)) =
    (waits.first(), waits.last(), desk.journey.overall) else return

  <footer>
    <p class="sum">
      for wait in waits key wait.to {
        <span class="kind-{wait.kind().name}">{signed_length(wait.seconds)}</span>
      }
      <strong>"= {length(overall)}"</strong>
    </p>
    <p class="muted">
      "The waits add up to the time from hop {first.from + 1} to hop {last.to + 1}."
    </p>
  </footer>
}
