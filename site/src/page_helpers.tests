// Steps and questions that the page tests share.
import test_tabs { BrowserTab, css, open_tab, role }

pub fn open_blank_form() -> BrowserTab {
  tab = open_tab("/")
  tab.click("Start my own cash-up")
  tab
}

pub fn enter(tab: BrowserTab, label: Str, text: Str) {
  tab.type(label, text)
  tab.press("enter")
}

// The texts of all that a selector matches, with ordinary spaces between the thousands.
pub fn shown(tab: BrowserTab, selector: Str) -> List<Text> {
  tab.texts(css(selector)).map(text => text.replace("\u{a0}", " "))
}

pub fn open_till(tab: BrowserTab, number: Int) {
  tab.click(css(".till-picker [role=tab]:nth-of-type({number})"))
}

pub fn open_step(tab: BrowserTab, label: Str) { tab.click(role(:tab, label)) }

// Accepts the suggestion that's at the top of the list.
pub fn accept_first(tab: BrowserTab) {
  tab.click(css(".suggestion:first-of-type .accept"))
  tab.click("Yes, make the change")
}
