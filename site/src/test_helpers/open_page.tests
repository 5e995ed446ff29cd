// Opens the page in a tab.
import test_tabs { BrowserTab, open_blank_tab, open_tab, wait }

// These tests draw nothing, so they need no GPU.
pub fn open_plain_page() -> BrowserTab {
  tab = open_tab("/")
  tab.set_frame_rate(4)
  tab
}

pub fn open_phone(width: Int, height: Int) -> BrowserTab {
  tab = open_blank_tab()
  tab.add_touch_screen()
  tab.resize(width, height)
  tab.set_frame_rate(4)
  tab.visit("/")
  tab
}

// Drawing is slow in a test, so nothing is drawn except by `look`.
pub fn open_page(width: Int = 1000, height: Int = 660) -> BrowserTab {
  tab = open_blank_tab()
  tab.add_gpu()
  tab.resize(width, height)
  tab.set_frame_rate(8)
  tab.visit("/")
  tab.set_gpu_drawing(false)
  wait(250ms)
  tab
}
