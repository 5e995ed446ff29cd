// Opens the page in a tab. Every frame has to run in a test, so these tabs have few.
import test_tabs { BrowserTab, open_blank_tab, open_tab, wait }

// With no GPU, the works aren't drawn.
pub fn open_plain_page() -> BrowserTab {
  tab = open_tab("/")
  tab.set_frame_rate(4)
  tab
}

// A plain page on a touch screen.
pub fn open_phone(width: Int, height: Int) -> BrowserTab {
  tab = open_window(width, height, has_touch: true)
  tab.set_frame_rate(4)
  tab.visit("/")
  tab
}

// Drawing is slow in a test, so nothing is drawn except by `canvas.look`.
pub fn open_gpu_page(width: Int = 1000, height: Int = 660, has_touch: Bool = false) -> BrowserTab {
  tab = open_window(width, height, has_touch)
  tab.add_gpu()
  tab.set_frame_rate(8)
  tab.visit("/")
  tab.set_gpu_drawing(false)
  wait(250ms)
  tab
}

fn open_window(width: Int, height: Int, has_touch: Bool) -> BrowserTab {
  tab = open_blank_tab()
  if has_touch { tab.add_touch_screen() }
  tab.resize(width, height)
  tab
}
