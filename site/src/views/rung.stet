// What the ladder's three kinds of rung share: a time, a node on the rail and a body.
import ../rules/stamp { Reading }
import ../rules/wording { clock, day, zone_label }
import ../shown_zone

pub view Rung(time: Reading, node: view(), children: view(), ...li) {
  <li ...>
    <When time={time}/>
    <div class="rail"><span class="node">node()</span></div>
    <div class="body">children()</div>
  </li>
}

view When(time: Reading) {
  <div class="when">
    if time.instant() is some(instant) {
      offset = shown_zone.offset_at(instant)
      <strong>{clock(instant, offset)}</strong>
      <small>{day(instant, offset)}</small>
      if shown_zone.zone == :local { <small>{zone_label(offset)}</small> }
    } else {
      <strong class="muted">"No time"</strong>
    }
  </div>
}

// Gives a time as it was written, or says why it isn't used.
pub view Written(time: Reading, text: Str) {
  <p class="written">
    match time {
      :readable(it) => "Its clock said {clock(it.instant, it.offset)}, {zone_label(it.offset)}."
      :missing => "It recorded no time."
      :no_zone => "Its time, “{text}”, has no clear zone, so it isn't used."
      :garbled => "Its time, “{text}”, can't be read."
    }
  </p>
}
