import test_tabs { BrowserTab, css, open_blank_tab }

// Painting is most of a test's work, so these tabs get few frames.
pub fn first_visit() -> BrowserTab {
  tab = open_blank_tab()
  tab.set_frame_rate(1)
  tab.visit("/")
  tab
}

// The gravel, soil, water, moss, ferns, springtails and snails, as the workbench shows them.
pub fn amounts(tab: BrowserTab) -> Text { tab.texts(css("li output")).join(" ") }
