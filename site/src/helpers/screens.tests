// Each screen that has buttons, for the tests that press them all.
import test_tabs { BrowserTab, css }
import ./player { lose, win }

// There's no plumb line from a drop until the next turtle sets out, or the card comes.
pub fn has_just_dropped(tab: BrowserTab) -> Bool { tab.count(css(".plumb, .result")) == 0 }

pub table Screen | buttons: Str {
  playing        | "header button"
  menu           | "dialog button"
  help           | "dialog button"
  lost           | ".result button"
  won            | ".result button"
  unsaved        | "[role=alert] button"
}

pub fn go_to(tab: BrowserTab, screen: Screen) {
  tab.store(:local, "records", none)
  tab.reload()
  match screen {
    :playing => {}
    :menu => tab.press("l")
    :help => tab.press("?")
    :lost => lose(tab)
    :won => win(tab)
    :unsaved => {
      tab.set_storage_full(true)
      tab.press("m")
    }
  }
}
