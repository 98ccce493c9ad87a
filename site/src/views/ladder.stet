// The ladder has a rung for each hop, with the waits between them.
import icons { Icon }
import ../desk
import ../my_servers
import ../shown_zone { Zone }
import ../rules/marks { is_signed }
import ../rules/trust { last_break }
import ./evidence { Evidence }
import ./marking { MarkHop }
import ../rules/hop { Hop }
import ../rules/remarks
import ../rules/stamp { Reading }
import ../rules/wording { clock, day, length, signed_length, zone_label }

pub view Ladder() {
  <section class="panel ladder">
    <header class="row">
      <hgroup>
        <h2>"Hop by hop"</h2>
        <p>"These are the Received lines from the bottom up. What's shaded is unverified."</p>
      </hgroup>
      <ZoneChoice/>
    </header>
    <ol>
      if desk.journey.origin.time != :missing {
        <OriginRung/>
        <Gap index={0}/>
      }
      for index, hop in desk.journey.hops key index {
        if index > 0 { <Gap index={index}/> }
        if index == desk.border { <Border hop={hop}/> }
        <HopRung key={hop.field.value} index={index} hop={hop}/>
      }
    </ol>
    <Sum/>
  </section>
}

view ZoneChoice() {
  <div class="segmented" role="group" aria-label="Show times in">
    for zone in Zone.all {
      <button aria-pressed={zone == shown_zone.zone} on.click={shown_zone.choose(zone)}>
        {zone.label}
      </button>
    }
  </div>
}

// The sender wrote the date, so it's unverified whichever servers are marked.
view OriginRung() {
  <li class="origin unverified">
    <When time={desk.journey.origin.time}/>
    <div class="rail"><span class="node"><Icon name={icons.pen_line}/></span></div>
    <div class="body">
      <div class="row"><h3>"The sender's own date"</h3><span class="badge">"Unverified"</span></div>
      <Written time={desk.journey.origin.time} text={desk.journey.origin.written_time}/>
    </div>
  </li>
}

view HopRung(index: Int, hop: Hop) {
  var is_open = false

  <li id="hop-{index + 1}" tabindex="-1" class="hop" class.unverified={index < desk.border}>
    <When time={hop.time}/>
    <div class="rail"><span class="node">"{index + 1}"</span></div>
    <div class="body">
      <div class="row">
        <h3 class="server">{hop.label()}</h3>
        if index < desk.border { <span class="badge">"Unverified"</span> }
        <MarkHop index={index} hop={hop}/>
      </div>
      <div class="row">
        <Written time={hop.time} text={hop.written_time}/>
        <button
          class="link"
          aria-label="Details of hop {index + 1}"
          aria-expanded={@is_open}
          on.click={@is_open = not @is_open}
        >
          if @is_open { "Hide details" } else { "Details" }
        </button>
      </div>
      if @is_open { <Evidence hop={hop}/> }
      if index < desk.border and is_signed(hop, my_servers.marks) { <Lookalike/> }
    </div>
  </li>
}

view Lookalike() {
  index = last_break(desk.journey.hops, my_servers.marks) else return

  <p class="note lookalike">
    <strong>"It has your name, but it may be forged"</strong>
    "Afterward, hop {index + 1} got the message from {desk.journey.hops[index].source()}, "
    "which could have written this line. If that machine is yours too, add it to your servers."
  </p>
}

view Border(hop: Hop) {
  <li class="border">
    <Icon name={icons.shield_check}/>
    <p>
      <strong>"Trust ends here. "</strong>
      "Your server got it from {hop.source()}. Everything earlier is only claimed."
    </p>
  </li>
}

// Shows what happened on the way to the hop at `index`.
view Gap(index: Int) {
  live wait = desk.journey.wait_before(index)
  live start = @wait?.from else (index - 1)

  <li class="gap kind-{(@wait?.kind() else :prompt).name}" class.unverified={@start < desk.border}>
    <div class="amount">
      if @wait is some(wait) { {signed_length(wait.seconds)} } else { "?" }
    </div>
    <div class="rail"></div>
    <div class="body">
      if @wait is some(wait) {
        <p class="meaning">
          <strong>{remarks.title(wait.kind())}</strong> " " {remarks.explain_wait(wait)}
        </p>
      } else {
        <p class="meaning">"This wait can't be measured by itself."</p>
      }
      if index > 0 { <Names index={index}/> }
    </div>
  </li>
}

view Names(index: Int) {
  remark =
    remarks.explain_handoff(desk.journey.hops[index - 1], desk.journey.hops[index]) else return

  if desk.journey.handoff_to(index).is_mismatch() {
    <p class="note mismatch"><strong>"Names don't match"</strong>{remark}</p>
  } else {
    <p class="muted related">{remark}</p>
  }
}

view Sum() {
  waits = desk.journey.waits
  (some(first), some(last), some(overall)) =
    (waits.first(), waits.last(), desk.journey.overall) else return

  <footer>
    <p class="sum">
      for wait in waits key wait.to {
        <span class="kind-{wait.kind().name}">{signed_length(wait.seconds)}</span>
      }
      <strong>"= {length(overall)}"</strong>
    </p>
    <p class="muted">
      "The waits add up to the time from hop {first.from + 1} to hop {last.to + 1}."
    </p>
  </footer>
}

view When(time: Reading) {
  <div class="when">
    if time.instant() is some(instant) {
      offset = shown_zone.offset_at(instant)
      <strong>{clock(instant, offset)}</strong>
      <small>{day(instant, offset)}</small>
      if shown_zone.zone == :local { <small>{zone_label(offset)}</small> }
    } else {
      <strong class="muted">"No time"</strong>
    }
  </div>
}

view Written(time: Reading, text: Str) {
  <p class="written">
    match time {
      :readable(
        stamp
      ) => "Its clock said {clock(stamp.instant, stamp.offset)}, {zone_label(stamp.offset)}."
      :missing => "It recorded no time."
      :no_zone => "Its time, “{text}”, has no clear zone, so it isn't used."
      :garbled => "Its time, “{text}”, can't be read."
    }
  </p>
}
