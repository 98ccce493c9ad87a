// What was read from a hop's Received field, beside the lines that it was read from.
import extra/code_view
import ../desk
import ../rules/hop { Hop }

pub view Evidence(hop: Hop) {
  live lines = desk.pasted.lines()[hop.field.first_line - 1..hop.field.last_line].join("\n")

  <div class="evidence">
    <dl>
      <Fact name="Sender called itself" value={hop.sender?.greeting?.label() else ""}/>
      <Fact name="Sender's address" value={hop.sender?.address.map(it => "{it}") else ""}/>
      <Fact name="Or perhaps" value={hop.other_addresses().map(it => "{it}").join(", ")}/>
      <Fact
        name={if hop.is_lookup_sure() { "Looked up as" } else { "Said to be" }}
        value={hop.sender?.lookup?.label() else ""}
      />
      <Fact name="Protocol" value={hop.protocol}/>
      <Fact name="Queue ID" value={hop.queue_id}/>
      <Fact name="Recipient" value={hop.recipient}/>
    </dl>
    <code_view.Lines text={@lines} first_number={u32(hop.field.first_line)} wrap={true}/>
  </div>
}

view Fact(name: Str, value: Str) {
  if not value.is_empty() { <div><dt>{name}</dt><dd>{value}</dd></div> }
}
