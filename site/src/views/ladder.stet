// The ladder has a rung for each hop, with the waits between them.
import ../desk
import ../rules/hop { Hop }
import ../rules/remarks
import ../rules/stamp { Reading }
import ../rules/wording { clock, day, signed_length, zone_label }

pub view Ladder() {
  <section class="panel ladder">
    <header class="row"><h2>"Hop by hop"</h2></header>
    <ol>
      for index, hop in desk.journey.hops key index {
        if index > 0 { <Gap index={index}/> }
        <HopRung index={index} hop={hop}/>
      }
    </ol>
  </section>
}

view HopRung(index: Int, hop: Hop) {
  <li class="hop">
    <When time={hop.time}/>
    <div class="rail"><span class="node">"{index + 1}"</span></div>
    <div class="body">
      <h3 class="server">{hop.label()}</h3>
      <Written time={hop.time} text={hop.written_time}/>
    </div>
  </li>
}

// Shows what happened on the way to the hop at `index`.
view Gap(index: Int) {
  live wait = desk.journey.wait_before(index)

  <li class="gap kind-{(@wait?.kind() else :prompt).name}">
    <div class="amount">
      if @wait is some(wait) { {signed_length(wait.seconds)} } else { "?" }
    </div>
    <div class="rail"></div>
    <div class="body">
      if @wait is some(wait) {
        <p class="meaning">
          <strong>{remarks.title(wait.kind())}</strong> " " {remarks.explain_wait(wait)}
        </p>
      } else {
        <p class="meaning">"This wait can't be measured by itself."</p>
      }
    </div>
  </li>
}

view When(time: Reading) {
  <div class="when">
    if time.instant() is some(instant) {
      <strong>{clock(instant, 0)}</strong>
      <small>{day(instant, 0)}</small>
    } else {
      <strong class="muted">"No time"</strong>
    }
  </div>
}

view Written(time: Reading, text: Str) {
  <p class="written">
    match time {
      :readable(
        stamp
      ) => "Its clock said {clock(stamp.instant, stamp.offset)}, {zone_label(stamp.offset)}."
      :missing => "It recorded no time."
      :no_zone => "Its time, “{text}”, has no clear zone, so it isn't used."
      :garbled => "Its time, “{text}”, can't be read."
    }
  </p>
}
