import icons { Icon }
import ../desk
import ../samples { Sample }

pub view Welcome() {
  <section class="welcome">
    <h2>"It came nine hours late. " <em>"Where was it?"</em></h2>
    <p class="lead">
      "Every mail server postmarks the messages that it handles. Paste the headers to see where "
      "yours waited, whose clock is wrong, and how much of the story you can trust."
    </p>
    <h3>"Or open a sample"</h3>
    <div class="samples">
      for sample in Sample.all {
        <button
          class="plain envelope"
          aria-label={sample.title}
          on.click={desk.load(sample.headers)}
        >
          <span class="postage"><Picture sample={sample}/></span>
          <strong>{sample.title}</strong>
          <span class="muted">{sample.question}</span>
        </button>
      }
    </div>
    <h3>"Where to find the headers"</h3>
    <dl>
      <div><dt>"Gmail"</dt><dd>"More → Show original"</dd></div>
      <div><dt>"Outlook"</dt><dd>"View → View message details"</dd></div>
      <div><dt>"Apple Mail"</dt><dd>"View → Message → Raw Source"</dd></div>
    </dl>
  </section>
}

view Picture(sample: Sample) {
  match sample {
    :invoice => <Icon name={icons.hourglass}/>
    :clock => <Icon name={icons.clock_alert}/>
    :forgery => <Icon name={icons.venetian_mask}/>
    :scanner => <Icon name={icons.ship}/>
  }
}
