# Reviews

## 2027-01-08, at a54af1b

I found two bugs, in which the page doesn't do what README.md says. No wrong answer passed, no right answer in a documented form was refused, and nothing panicked.

### What I tried

All of it was on the built page, in Chromium.

- 500 problems, with random slips, help, skips, reloads and changes of topic. The answers agreed with textbook formulas applied to the printed facts. The help and the order of topics agreed with a separate model of the rules. All 744 typing slips in those problems were forgiven, and left the save untouched.
- About 100 odd answers and results: commas, zeros, the longest numbers that fit, wrong units and extra words. Chains that were reversed, padded, short of a tile, and 150 tiles long.
- Two tabs, full storage, a save cut short, a damaged problem, "Start over" refused and then accepted, double clicks, and a phone's screen.
- Saves made by five earlier releases, which all loaded with their help and marks. An old release that was left open in another tab didn't overwrite newer progress.

### Bugs

**1. In the arithmetic, a tenfold error goes unmarked if she types the unit after it.**
- Input: on a first visit (0.9 g, at 300 mg per tablet), pass the setup. Enter "30 tablets" as the result, then "3", and write "3 tablets".
- Right answer: "30 tablets" is a tenfold error, and the arithmetic is marked dangerous. README.md says that "a number that's tenfold out is dangerous even if the words after it can't be read". It says so again under its choices, and neither place limits that to the writing.
- What it did: it said "Enter just a number…", and the arithmetic ended as "Right first time", with no dangerous error following her. So did "64.29 mL" and "6429 mills" for 6.4285… mL.

**2. Rounding to the nearest ten is called a wrong number, and costs a step of help.** This one is small.
- Input: a gravity drip comes to 41.666… gtt/min, and the writing is "On your own". Write "40 gtt/min", then "42 gtt/min".
- Right answer: "Faulty rounding", a near miss, since it's 4% out. README.md says that a number is faulty rounding "if the exact answer rounds to it, up or down and at any place".
- What it did: "Wrong number", a mistake, and the writing fell to "Hints only". So did "130 mL/hr" for 125. In the arithmetic, "40" is a "Miscalculation". If only whole numbers and decimal places were meant, it's README.md that needs the change.

### For the owner to decide

These follow the rules as they're written, but could hurt a student. I saw each one.

1. **Should a large error be forgiven as a typing slip?** "11.9 mL" for 1.9 mL is six times the dose, and she can still end as "Right first time". "25 mL/hr" for 125 and "0.5 mg" for 0.25 are forgiven too. Yet "22.5 mL" for 2.5, which is the same doubled key as "11.9", is dangerous. This goes with the question in README.md.
2. **Should an extra word hide a thousandfold slip in the unit?** For 6.4 mL, "6.4 L" is dangerous, but "6.4 L PO" costs nothing, and she can still end as "Right first time".
3. **Should an extra word make the right amount dangerous?** In Amount given, "250 mcg" for 0.25 mg is a wrong unit. "250 mcg/dose" and "250 mcg given" are thousandfold slips, and she's told "That's about 1,000 times too large. Look at the decimal point", which isn't so.
4. **Should a decimal comma be dangerous when three digits follow it?** For 6.4285… mL, "6,43" and "6,4286" cost nothing, but "6,429" is read as thousands, and is a thousandfold slip. Injections and Amount given ask for three places, though a number that starts "0," is safe.
5. **Should a right problem with extra help separate two near misses?** Her arithmetic in Oral liquids went near miss, right first time (with the help that follows a dangerous error in Pump rates), near miss. It fell from "On your own" to "Hints only", though "How it works" says that takes two problems running.
6. **Should a damaged problem be dropped in silence?** Its marks go with it, so a dangerous error in it doesn't follow her. I could only cause this by editing the save.
