import icons { Icon }
import site
import uploads
import widgets/toasts
import ./desk
import ./intake
import ./my_servers
import ./views/inbox { Inbox }
import ./views/ladder { Ladder }
import ./views/marking { MyServers }
import ./views/summary { Summary }
import ./views/timeline { Timeline }
import ./views/welcome { Welcome }

const config = site.Config { base: "./" }

// Nothing is sent, only her list of servers is saved, and only a report reaches the clipboard.
claim never uses network

claim never uses Storage except [
  Storage.get,
  my_servers.set_entries,
  my_servers.add,
  my_servers.unmark,
]

claim never uses Clipboard.write except [summary.copy_report]

view Page() {
  <div class="page" on.paste={intake.paste(event)}>
    <header class="masthead">
      <Icon name={icons.mail_search}/>
      <h1>"Where the Email Waited"</h1>
      <p>"Your headers never leave this browser."</p>
    </header>
    <uploads.DropZone on.files={intake.open(value)}><Workspace/></uploads.DropZone>
    <toasts.ToastList/>
  </div>
}

view Workspace() {
  <main>
    <div class="inputs stack">
      <Inbox/>
      <MyServers/>
    </div>
    <div class="stack">
      if desk.journey.hops.is_empty() {
        <Welcome/>
      } else {
        <Summary/>
        <Timeline/>
        <Ladder/>
      }
    </div>
  </main>
}
