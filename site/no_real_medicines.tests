// Reads every file that the page is built from, so that it also sees words that are seldom shown.
import ./src/rules/real_medicines { real_medicines_in }

const sources = embed "src/"
const public_files = embed "public/"
const frame = embed "index.html"
const styles = embed "style.css"

test "no file of the page names a real medicine" {
  for (name, text) in sources {
    if not name.ends_with(".tests") { expect (name, real_medicines_in(text)) == (name, []) }
  }

  for (name, text) in public_files { expect (name, real_medicines_in(text)) == (name, []) }
  expect real_medicines_in(frame) == [] and real_medicines_in(styles) == []
}

test "the files in folders are read too" {
  wanted = each("rules/feedback.stet", "views/guide.stet", "views/tiles.css")
  expect sources.any(((name, _)) => name == wanted)
}
