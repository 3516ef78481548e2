stet 56 sha384:658c0ceddce032c2ec93ad0d6c2df790ca35b82e3f3ce2910de0543e517042ed50e513aa28f6096ac7d51be6bb79e9c1

// The sites that the page may load from or send to. It checks each address against this as it runs (stet doc NEEDS, Pages).
limits site
  may connect to self
  // A fresh attempt has clean marks, so only the drill may deal one, after it has counted the last.
  only site/src/rules/dealing may use site/src/rules/attempt.Attempt.new
  only site/src/rules/drill may use site/src/rules/dealing.deal
  // Apart from moving on, only a damaged save gets her a new problem.
  only site/src/rules/drill, site/src/rules/rescue may use site/src/rules/drill.next_drill

ui site/
