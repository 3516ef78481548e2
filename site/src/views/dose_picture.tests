import test_tabs { BoundingBox, BrowserTab, css }
import ../rules/chain { flipped, upright }
import ../rules/facts { Fact, Quantity }
import ../rules/generate { generate }
import ../rules/problem { Topic }
import ../rules/samples { amount_given, drip, liquid, sevenths, solved_by, strength }
import ../scenes { open_shown_to_writing }

with test_tabs

fn finished(problem: Problem) -> BrowserTab {
  tab = open_shown_to_writing(problem, help: :mostly_worked)
  tab.click("Show me")
  tab
}

test "2.5 mL fills five sixths of a 3 mL syringe" {
  tab = finished(liquid())
  expect tab.texts(css(".scale")) == ["0", "1", "2", "3"]
  expect tab.attribute(css("rect.liquid"), "width") == "200"
}

test "an amount that was given is drawn as the volume that held it" {
  tab = finished(solved_by(:amount_given, [
    upright(Fact(:given, Quantity(0.6, :ml))),
    upright(strength),
  ]))
  expect tab.texts(css(".answer")) == ["90 mg"]
  expect tab.texts(css(".scale")) == ["0", "0.2", "0.4", "0.6", "0.8", "1"]
  expect tab.attribute(css("rect.liquid"), "width") == "144"
}

fn name_of_picture(tab: BrowserTab) -> Text {
  tab.attribute(css(".outcome svg"), "aria-label") else ""
}

test "the syringe beside an amount in mg says that it holds the mL given" {
  tab = finished(amount_given())
  expect tab.texts(css(".answer")) == ["0.4 mg"]
    and tab.attribute(css("rect.liquid"), "width") == "184"
  expect tab.texts(css(".outcome text")) == ["0", "1", "2", "3", "mL", "2.3 mL given"]
  expect name_of_picture(tab) == "A drawing of 2.3 mL given"
}

test "the syringe for a dose shows that its scale is in mL, and doesn't say that it was given" {
  tab = finished(sevenths())
  expect tab.attribute(css("rect.liquid"), "width") == "153.6"
  expect tab.texts(css(".outcome text")) == ["0", "2", "4", "6", "8", "10", "mL"]
  expect name_of_picture(tab) == "A drawing of 6.4 mL"
}

test "a tablet and a half is three halves" {
  each_tablet = Fact(:strength, Quantity(50, :mg), Quantity(1, :tablet))
  tab = finished(solved_by(:tablets, [
    upright(Fact(:dose, Quantity(75, :mg))),
    flipped(each_tablet),
  ]))
  expect tab.texts(css(".answer")) == ["1.5 tablets"] and tab.count(css(".half")) == 3
}

test "a pump shows its rate" {
  expect finished(solved_by(:pump, drip().solution[..3])).texts(css(".reading")) == ["125"]
}

test "drops fall at the rate that she worked out" {
  tab = finished(drip())
  expect tab.texts(css(".pace")) == ["A drop about every 1.4 s"]
  expect tab.attribute(css(".drop"), "style")?.contains("1.428") == true
}

fn number_in(text: Str?) -> F64 { text?.to_float() else panic("it's a number") }

test "every syringe is in mL, and its level is named as the answer or as what was given" {
  set_time_limit(120s)
  for topic in Topic.all.filter(topic => topic.goal is :volume | :mass) {
    for seed in 0..8 {
      tab = finished(generate(topic, seed))
      capacity = number_in(tab.texts(css(".scale")).last())
      level = capacity * number_in(tab.attribute(css("rect.liquid"), "width")) / F64(scale_length)
      held = "{level.to_fixed(2).without_trailing_zeros()} mL"
      words = tab.texts(css(".outcome text:not(.scale)"))
      if tab.texts(css(".answer")) == [held] {
        expect words == ["mL"] and name_of_picture(tab) == "A drawing of {held}"
      } else {
        expect words == ["mL", "{held} given"]
          and name_of_picture(tab) == "A drawing of {held} given"
        expect tab.is_visible("Given: {held}")
      }

      tab.close()
    }
  }
}

fn are_apart(a: BoundingBox, b: BoundingBox) -> Bool {
  a.x + a.width <= b.x or b.x + b.width <= a.x or a.y + a.height <= b.y or b.y + b.height <= a.y
}

test "on a phone, nothing on a syringe overlaps or is cut off" {
  set_time_limit(120s)
  for problem in [amount_given(), sevenths()] {
    tab = finished(problem)
    tab.resize(390, 800)
    picture = tab.bounding_box(css(".outcome svg"))
    expect not tab.overflows_horizontally(css("html"))
    expect are_apart(picture, tab.bounding_box(css(".answer")))
    shapes = tab.bounding_boxes(css(".outcome path"))
    boxes = tab.bounding_boxes(css(".outcome text"))
    for at, box in boxes {
      expect picture.x <= box.x and box.x + box.width <= picture.x + picture.width
      expect picture.y <= box.y and box.y + box.height <= picture.y + picture.height
      expect (shapes + boxes[..at]).all(other => are_apart(box, other))
    }

    tab.close()
  }
}
