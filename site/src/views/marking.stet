// The controls by which the technician marks her servers.
import icons { Icon }
import widgets/combobox { MultiSelect, Option }
import widgets/toasts
import ../desk
import ../my_servers
import ../rules/hop { Hop }
import ../rules/marks { likely_domain, looks_like_ours, mark_for, possible_marks, read_mark }
import ../rules/services { Service }
import ./typed_option { OptionRow, entry_of, typed_option }

pub view MyServers() {
  var search = ""
  live unchosen = Service.all.filter(service => not my_servers.marks.has(:service(service)))
  live possible = possible_marks(desk.journey.hops) + @unchosen.map(service => Text(service.title))
  live matching = @possible.filter(it => it.lower_ascii().contains(@search.trim().lower_ascii()))
  live offered = @matching.filter(it => not my_servers.entries.has(it))

  <section class="panel stack my-servers">
    <h2>"Your servers"</h2>
    <MultiSelect
      aria-label="Add your servers"
      placeholder={
        if my_servers.entries.is_empty() { "Name, domain, address or IP range" } else { "Add…" }
      }
      allows_custom={true}
      chosen={my_servers.entries.map(as_option)}
      options={options_for(@search.trim(), @offered)}
      on.search={@search = value}
      on.change={choose(value)}
    >
      view row(option) {
        <OptionRow option={option}/>
      }
      view chip(entry) {
        {entry.label}
        if read_mark(entry.value) is none { <em class="danger">" (not a name or an address)"</em> }
      }
    </MultiSelect>
    <p class="muted">
      "Trust ends where a message reached these. "
      "A domain covers every server under it. "
      "You can also pick Microsoft 365 or Google Workspace. This browser remembers the list."
    </p>
    if desk.journey.hops.last()?.service() is some(service) and @unchosen.has(service) {
      <button class="primary" on.click={my_servers.add(service.title)}>
        "My mail is on {service.title}"
      </button>
    } else if desk.journey.verified_count() == 0 {
      <MarkDomain/>
    }
  </section>
}

// Enter picks the first option, so what she typed comes first. If it's one of the suggestions, that
// one's spelling is used.
fn options_for(typed: Str, suggestions: [Text]) -> List<Option> {
  if suggestions.is_empty() { return [] }
  same = suggestions.first_where(it => it.equals_no_case_ascii(typed))
  first = same.map(as_option) else typed_option(typed)
  [first] + suggestions.filter(it => it != first.value).map(as_option)
}

fn choose(options: [Option]) {
  entries = options.map(entry_of).filter(entry => not entry.is_empty())
  if not my_servers.set_entries(Set.of(entries).keys()) {
    toasts.show("That looks like headers, so it wasn't added to your servers.")
  }
}

// Offers to mark the domain that the message ended up in.
view MarkDomain() {
  if likely_domain(desk.journey.hops) is some(domain) {
    <button class="primary" on.click={my_servers.add(domain)}>"Mark {domain} as mine"</button>
  }
}

pub view MarkHop(index: Int, hop: Hop) {
  live is_mine = looks_like_ours(hop, my_servers.marks)

  if @is_mine or mark_for(hop) is not none {
    <button
      class="small mine"
      aria-label="Hop {index + 1} is mine"
      aria-pressed={@is_mine}
      on.click={if @is_mine { unmark(hop) } else { my_servers.mark(hop) }}
    >
      if @is_mine { <Icon name={icons.square_check}/> } else { <Icon name={icons.square}/> }
      "Mine"
    </button>
  }
}

action unmark(hop: Hop) {
  overlap if running

  removed = my_servers.unmark(hop)
  if await toasts.show_with_button("Unmarked {removed.join(", ")}", "Undo") {
    for entry in removed { my_servers.add(entry) }
  }
}

fn as_option(entry: Text) -> Option { Option { value: entry, label: entry } }
