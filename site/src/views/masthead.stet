// The lot's name, and what can be done with the lot as a whole.
import icons { Icon }
import widgets/menus
import widgets/toasts
import ../desk
import ../examples
import ../rules/lot { Lot }

// The page holds one lot at a time, so the one that's put away can be had back for a while. That
// goes for one that Undo puts away too, since work may have begun on it.
action open(lot: Lot, notice: Text) {
  overlap if running

  var next = copy lot, text = notice
  while next != desk.lot {
    before = desk.lot
    desk.replace(next)
    if not await toasts.show_with_button(text, "Undo") { return }
    next = before
    text = "Brought back the other lot."
  }
}

fn start_new() {
  open(desk.blank_lot(), "Started a new lot.")
  Window.focus("lot-name")
}

pub view Masthead() {
  <header class="masthead">
    <h1><Icon name={icons.land_plot}/>"Deed Against Survey"</h1>
    <input
      id="lot-name"
      class="screen-only"
      aria-label="Lot or applicant"
      placeholder="Lot or applicant"
      value={desk.lot.name}
      on.input={desk.rename(value)}
    />
    <p class="printed-name print-only">{desk.lot.name}</p>
    <div class="tools screen-only">
      <ExampleMenu/>
      <button class="ghost" on.click={start_new()}><Icon name={icons.file_plus}/>"New lot"</button>
      <button on.click={Window.print()}><Icon name={icons.printer}/>"Print"</button>
    </div>
  </header>
}

view ExampleMenu() {
  <menus.Menu class="ghost">
    view label() { "Examples"<Icon name={icons.chevron_down}/> }
    for example in examples.all key example.lot.name {
      <menus.MenuItem
        aria-label={example.lot.name}
        aria-description={example.lesson}
        on.click={open(example.lot, "Opened {example.lot.name}.")}
      >
        <span class="example">{example.lot.name}<small class="muted">{example.lesson}</small></span>
      </menus.MenuItem>
    }
  </menus.Menu>
}
