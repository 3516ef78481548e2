import test_tabs { BrowserTab, css }
import ../rules/chain { flipped, upright }
import ../rules/facts { Fact, Quantity }
import ../rules/samples { drip, liquid, solved_by, strength }
import ../scenes { open_at_writing }

with test_tabs

fn finished(problem: Problem) -> BrowserTab {
  tab = open_at_writing(problem, help: :mostly_worked)
  tab.click("Show me")
  tab
}

test "2.5 mL fills five sixths of a 3 mL syringe" {
  tab = finished(liquid())
  expect tab.texts(css(".scale")) == ["0", "1", "2", "3"]
  expect tab.attribute(css("rect.liquid"), "width") == "200"
}

test "an amount that was given is drawn as the volume that held it" {
  tab = finished(solved_by(:amount_given, [
    upright(Fact(:given, Quantity(0.6, :ml))),
    upright(strength),
  ]))
  expect tab.texts(css(".answer")) == ["90 mg"]
  expect tab.texts(css(".scale")) == ["0", "0.2", "0.4", "0.6", "0.8", "1"]
  expect tab.attribute(css("rect.liquid"), "width") == "144"
}

test "a tablet and a half is three halves" {
  each_tablet = Fact(:strength, Quantity(50, :mg), Quantity(1, :tablet))
  tab = finished(solved_by(:tablets, [
    upright(Fact(:dose, Quantity(75, :mg))),
    flipped(each_tablet),
  ]))
  expect tab.texts(css(".answer")) == ["1.5 tablets"] and tab.count(css(".half")) == 3
}

test "a pump shows its rate" {
  expect finished(solved_by(:pump, drip().solution[..3])).texts(css(".reading")) == ["125"]
}

test "drops fall at the rate that she worked out" {
  tab = finished(drip())
  expect tab.texts(css(".pace")) == ["A drop about every 1.4 s"]
  expect tab.attribute(css(".drop"), "style")?.contains("1.428") == true
}
