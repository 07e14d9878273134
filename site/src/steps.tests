// Steps that the page tests share.
import test_tabs { BrowserTab, open_tab }

pub fn sign_in(name: Str) -> BrowserTab {
  tab = open_tab("/")
  tab.type("Your name", name)
  tab.click("Start taking calls")
  tab
}
