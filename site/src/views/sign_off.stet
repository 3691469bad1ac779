// The foot of the printed findings.
import locale
import ../desk
import ../rules/source { Source }

pub view SignOff() {
  var printed_at = Clock.now()

  // The page may have been open since yesterday.
  task keep_date {
    loop {
      await Window.wait_for(["beforeprint"])
      @printed_at = Clock.now()
    }
  }

  <footer class="sign-off print-only">
    for source in Source.all {
      if not desk.description(source).corrections.is_empty() {
        <p class="caveat">
          "These findings rest on a correction to the {source.name}, which is set out below."
        </p>
      }
    }
    <div class="blanks">
      <p>"Checked by"</p>
      <p>"Received by"</p>
    </div>
    <p class="muted">
      if locale.local_date(@printed_at) is some(day) { "Printed on {locale.date(day, :long)}. " }
      "This compares two written descriptions. It isn't a survey, and it fixes no boundary."
    </p>
  </footer>
}
