// Reading back what a teacher's screen shows.
import test_tabs { BrowserTab, css }
import server/scenarios { TestClient }

// This closes its tab, which would otherwise go on polling through the days that a scene skips.
pub fn glance(teacher: TestClient, screen: Str, selector: Str) -> List<Text> {
  tab = teacher.open_tab(screen)
  texts = tab.texts(css(selector))
  tab.close()
  texts
}

pub fn envelope_on(tab: BrowserTab) -> List<Text> { tab.texts(css("address div")) }
