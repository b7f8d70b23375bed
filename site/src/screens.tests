// The screens that the page is laid out for. A test that uses one runs in Chromium.
import test_tabs { BrowserTab, open_blank_tab }

pub data Screen { width: Int, height: Int }

pub const small_phone = Screen { width: 360, height: 640 }
pub const phone = Screen { width: 390, height: 800 }
pub const laptop = Screen { width: 1280, height: 800 }
pub const screens = [small_phone, phone, laptop]

// Motion is turned off, so that nothing is measured or pressed on its way to its place.
pub fn open_on(screen: Screen, address: Str, has_touch: Bool = false) -> BrowserTab {
  tab = open_blank_tab()
  if has_touch { tab.add_touch_screen() }
  tab.resize(screen.width, screen.height)
  tab.set_reduced_motion(true)
  tab.visit(address)
  tab
}
