import icons { Icon }
import site
import uploads
import widgets/toasts
import ./desk
import ./intake
import ./views/inbox { Inbox }
import ./views/ladder { Ladder }
import ./views/marking { MyServers }
import ./views/summary { Summary }
import ./views/timeline { Timeline }
import ./views/welcome { Welcome }

const config = site.Config { base: "./" }

view Page() {
  <div class="page" on.paste={intake.paste(event)}>
    <header class="masthead">
      <Icon name={icons.mail_search}/>
      <h1>"Where the Email Waited"</h1>
      <p>"Your headers never leave this browser."</p>
    </header>
    <uploads.DropZone on.files={intake.open(value)}><Workspace/></uploads.DropZone>
    <toasts.ToastList/>
  </div>
}

view Workspace() {
  <main>
    <div class="inputs stack">
      <Inbox/>
      <MyServers/>
    </div>
    <div class="stack">
      if desk.journey.hops.is_empty() {
        <Welcome/>
      } else {
        <Summary/>
        <Timeline/>
        <Ladder/>
      }
    </div>
  </main>
}
