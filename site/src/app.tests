import test_tabs { css, open_tab }

with test_tabs

test "the first visit opens on a short problem, with its facts where they belong" {
  tab = open_tab("/")
  expect tab.texts(css("h1")) == ["How many Drizzlepuff tablets make one dose?"]
  expect tab.texts(css(".order .fact span")) == ["0.9 g", "every 4 hr", "56 kg"]
  expect tab.texts(css(".label .fact span")) == ["300 mg per tablet", "90 tablets per bottle"]
  expect tab.count(css(".conversions .fact")) == 5
}
