// What scenes type on the page, and read back from it.
import test_tabs { BrowserTab, css }
import server/scenarios { wait }

pub const note_field = "Your note, which every member can read"

pub const text_field = "form textarea"

// Fills in a sale of sambal to Dewi.
pub fn type_sale(tab: BrowserTab, buyer_email: Str = "dewi@example.com") {
  tab.type("What was sold", "Sambal")
  tab.type("Buyer's name", "Dewi")
  tab.type("Buyer's email", buyer_email)
  for (field, typed) in [("Maker", "nenek"), ("Courier", "kil")] {
    tab.type(field, typed)
    tab.press("enter")
  }
}

// Sends the screen's one form, in either language.
pub fn press_send(tab: BrowserTab) {
  tab.click(css("form .primary"))
  wait(3s)
}

// The messages at the foot of any form.
pub fn refusals(tab: BrowserTab) -> List<Text> { tab.texts(css(".form-error")) }

// Whether a notice has this text, from a form that couldn't be put back.
pub fn is_quoted(tab: BrowserTab, text: Str) -> Bool {
  tab.count(css("#notices, main > .draft"), showing: text) > 0
}
