// Every medicine that the page can name. They're nonsense words, chosen by hand to sound nothing
// like a real drug. Names aren't built from syllables, since that could hit on a real one.
import json { Json }

// `hue` is the color of its label.
pub table Medicine | title: Str     | hue: Int {
  quibblewisp      | "Quibblewisp"  | 300
  snorkelfen       | "Snorkelfen"   | 215
  mossglimmer      | "Mossglimmer"  | 150
  thistlewump      | "Thistlewump"  | 335
  puddlequoss      | "Puddlequoss"  | 255
  bramblesnook     | "Bramblesnook" | 15
  fiddlegloam      | "Fiddlegloam"  | 55
  wobblethorn      | "Wobblethorn"  | 125
  drizzlepuff      | "Drizzlepuff"  | 235
  noodlewick       | "Noodlewick"   | 35
  grumblefizz      | "Grumblefizz"  | 185
  twiddlemoth      | "Twiddlemoth"  | 280
}

pub Medicine is Json
