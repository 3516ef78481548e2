// Whether each screen fits a phone, and brings what she needs into view. These run in Chromium.
import test_tabs { css, open_tab, wait }
import ./scenes { enter, open_at_review }

with test_tabs

test "every screen fits a small phone, and feedback comes into view" {
  set_time_limit(120s)
  tab = open_tab("/")
  tab.resize(340, 640)
  tab.type("Topic", "Dose rates")
  for step in ["Conversion: 1 kg = 2.2 lb", "Check the chain"] { tab.click(step) }
  wait(1s)
  note = tab.bounding_box(css(".note"))
  expect note.y >= 0.0 and note.y + note.height <= 640.0
  for step in ["Show me", "Show me", "Show me", "Next problem", "Progress", "How it works"] {
    tab.click(step)
    expect not tab.overflows_horizontally(css("html"))
  }
}

test "a huge thousandfold slip, or a long word that's quoted, fits a small phone" {
  set_time_limit(120s)
  tab = open_tab("/")
  tab.resize(340, 640)
  for step in ["Strength: 300 mg per tablet", "Flip 300 mg over 1 tablet"] { tab.click(step) }
  for _ in 0..12 { tab.click("Conversion: 1 L = 1,000 mL") }
  tab.click("Check the chain")
  expect tab.has_text(css(".note"), "be 1{",000".repeat(12)} times too small")
  expect not tab.overflows_horizontally(css("html"))
  for _ in 0..2 { tab.click("Show me") }
  enter(tab, "Your answer", "3{"W".repeat(29)}")
  expect tab.has_text(css(".note"), "WWW") and not tab.overflows_horizontally(css("html"))
}

test "on a phone, Practice brings the question into view, or the notice that the topic is waiting" {
  set_time_limit(120s)
  tab = open_tab("/")
  tab.resize(340, 640)
  for target in ["#question", "#topic-notice"] {
    for step in ["Progress", "Practice Dose rates"] { tab.click(step) }
    wait(1s)
    box = tab.bounding_box(css(target))
    expect box.y >= 0.0 and box.y + box.height <= 640.0
    tab.click("Show me")
  }
}

test "a review, the reason for extra help and a full Progress screen all fit a phone" {
  set_time_limit(120s)
  tab = open_at_review()
  for width in [320, 390, 700] {
    tab.resize(width, 640)
    for step in ["Progress", "Practice"] {
      tab.click(step)
      expect not tab.overflows_horizontally(css("html"))
      if step == "Progress" {
        for table in [".topics table", ".history table"] {
          box = tab.bounding_box(css(table))
          expect (width, table, box.x + box.width <= F64(width)) == (width, table, true)
        }
      }
    }

    tab.click("Skip")
  }
}
