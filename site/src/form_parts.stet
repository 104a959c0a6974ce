// The parts that most forms have.
import messages { translate }

// An input and its label. If what's typed is refused, Stet puts the reason after the label, inside
// the div.
pub view Field(label: Str, ...input) {<div><label>{label} <input .../></label></div>}

// The foot of a form in a dialog.
pub view FormButtons(on.cancel) {
  <footer>
    <button type="button" on.click={on.cancel()}>{translate("Cancel")}</button>
    <button class="primary">{translate("Save")}</button>
  </footer>
}
