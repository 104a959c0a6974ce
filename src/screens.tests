// What scenes type on the page, and read back from it.
import test_tabs { BrowserTab, css }
import server/scenarios { wait }

pub const note_field = "Your note, which every member can read"

pub const text_field = "form textarea"

// Fills in a sale of sambal to Dewi.
pub fn type_sale(tab: BrowserTab, buyer_email: Str = "dewi@example.com") {
  tab.type("What was sold", "Sambal")
  tab.type("Buyer's name", "Dewi")
  tab.type("Buyer's email", buyer_email)
  for (field, typed) in [("Maker", "nenek"), ("Courier", "kil")] {
    tab.type(field, typed)
    tab.press("enter")
  }
}

// Sends the screen's one form, in either language.
pub fn press_send(tab: BrowserTab) {
  tab.click(css("form .primary"))
  wait(3s)
}

// The messages at the foot of any form.
pub fn refusals(tab: BrowserTab) -> List<Text> { tab.texts(css(".form-error")) }

// Whether a notice has this text, from a form that couldn't be put back.
pub fn is_quoted(tab: BrowserTab, text: Str) -> Bool {
  tab.count(css("#notices, main > .draft"), showing: text) > 0
}

// ## Searching

pub const search_box = "Search the reviews"

pub const no_matches = "No review in this list matches your search."

pub const one_match = "1 review matches your search."

pub fn search_for(tab: BrowserTab, typed: Str) {
  tab.type(search_box, typed)
  tab.click("Search")
}

// What the open list says of its matches, and then its items.
pub fn search_results(tab: BrowserTab) -> List<Text> {
  tab.texts(css("[role=tabpanel] > p, .review h3")).filter(text => text != "")
}
