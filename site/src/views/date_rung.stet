// The ladder's first rung, which has the time in the Date header.
import icons { Icon }
import ../desk
import ./rung { Rung, Written }

// The sender wrote the date, so it's unverified whichever servers are marked.
pub view DateRung() {
  <Rung class="date unverified" time={desk.journey.origin.date}>
    view node() { <Icon name={icons.pen_line}/> }
    <div class="row"><h3>"The sender's own date"</h3><span class="badge">"Unverified"</span></div>
    <Written time={desk.journey.origin.date} text={desk.journey.origin.written_date}/>
  </Rung>
}
