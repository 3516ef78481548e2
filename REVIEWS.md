# Reviews

The owner has settled all that's below. The first bug and questions 2, 3, 7, 9 and 10 led to fixes. For the second bug, README.md was corrected. Everything else stays as it is.

## 2027-01-08, at a54af1b

I found two bugs, in which the page doesn't do what README.md says. No wrong answer passed, no right answer in a documented form was refused, and nothing panicked.

### What I tried

All of it was on the built page, in Chromium.

- 500 problems, with random slips, help, skips, reloads and changes of topic. The answers agreed with textbook formulas applied to the printed facts. The help and the order of topics agreed with a separate model of the rules. All 744 typing slips in those problems were forgiven, and left the save untouched.
- About 100 odd answers and results: commas, zeros, the longest numbers that fit, wrong units and extra words. Chains that were reversed, padded, short of a tile, and 150 tiles long.
- Two tabs, full storage, a save cut short, a damaged problem, "Start over" refused and then accepted, double clicks, and a phone's screen.
- Saves made by five earlier releases, which all loaded with their help and marks. An old release that was left open in another tab didn't overwrite newer progress.

### Bugs

**1. In the arithmetic, a tenfold error goes unmarked if she types the unit after it.**
- Input: on a first visit (0.9 g, at 300 mg per tablet), pass the setup. Enter "30 tablets" as the result, then "3", and write "3 tablets".
- Right answer: "30 tablets" is a tenfold error, and the arithmetic is marked dangerous. README.md says that "a number that's tenfold out is dangerous even if the words after it can't be read". It says so again under its choices, and neither place limits that to the writing.
- What it did: it said "Enter just a number…", and the arithmetic ended as "Right first time", with no dangerous error following her. So did "64.29 mL" and "6429 mills" for 6.4285… mL.

**2. Rounding to the nearest ten is called a wrong number, and costs a step of help.** This one is small.
- Input: a gravity drip comes to 41.666… gtt/min, and the writing is "On your own". Write "40 gtt/min", then "42 gtt/min".
- Right answer: "Faulty rounding", a near miss, since it's 4% out. README.md says that a number is faulty rounding "if the exact answer rounds to it, up or down and at any place".
- What it did: "Wrong number", a mistake, and the writing fell to "Hints only". So did "130 mL/hr" for 125. In the arithmetic, "40" is a "Miscalculation". If only whole numbers and decimal places were meant, it's README.md that needs the change.

### For the owner to decide

These follow the rules as they're written, but could hurt a student. I saw each one.

1. **Should a large error be forgiven as a typing slip?** "11.9 mL" for 1.9 mL is six times the dose, and she can still end as "Right first time". "25 mL/hr" for 125 and "0.5 mg" for 0.25 are forgiven too. Yet "22.5 mL" for 2.5, which is the same doubled key as "11.9", is dangerous. This goes with the question in README.md.
2. **Should an extra word hide a thousandfold slip in the unit?** For 6.4 mL, "6.4 L" is dangerous, but "6.4 L PO" costs nothing, and she can still end as "Right first time".
3. **Should an extra word make the right amount dangerous?** In Amount given, "250 mcg" for 0.25 mg is a wrong unit. "250 mcg/dose" and "250 mcg given" are thousandfold slips, and she's told "That's about 1,000 times too large. Look at the decimal point", which isn't so.
4. **Should a decimal comma be dangerous when three digits follow it?** For 6.4285… mL, "6,43" and "6,4286" cost nothing, but "6,429" is read as thousands, and is a thousandfold slip. Injections and Amount given ask for three places, though a number that starts "0," is safe.
5. **Should a right problem with extra help separate two near misses?** Her arithmetic in Oral liquids went near miss, right first time (with the help that follows a dangerous error in Pump rates), near miss. It fell from "On your own" to "Hints only", though "How it works" says that takes two problems running.
6. **Should a damaged problem be dropped in silence?** Its marks go with it, so a dangerous error in it doesn't follow her. I could only cause this by editing the save.

## 2027-01-08, second review, at d0e8577

I found no new bug. The code hasn't changed since the review above, so its two bugs and six questions still stand.

### What I tried

All of it was on the built page, in Chromium. I looked mostly at what the page tells and shows her, which that review says little about.

- 677 chains with one tile flipped, dropped, doubled or added, on every route through 20 shapes of problem. Each slip got the right name. In 160 chains with several slips, mending what the page pointed to led to a right chain within seven checks, and each thousandfold slip had its true size and direction.
- The help and the pictures in 200 problems, across all eight topics. The size to expect, the products, the number line, "rounds up" or "down", and the tablets, syringe, pump and drip all agreed with exact fractions. Recent problems kept 20, and sorted by number.
- A problem by keyboard alone, a held Enter key, dark mode at 320 pixels, and high contrast. Double taps on the three checks, "Show me" and "Next problem" did nothing extra, on two sizes of phone.
- Going back to a cached page, and waking a frozen tab, after working in another. Both caught up. With storage blocked, the page works and says that it can't save.
- Restarting the browser kept a dangerous mark. Killing it 15 seconds after her last work lost nothing. Killing it after 2 seconds lost that work with no notice, which `stet doc storage -v` warns of.

### For the owner to decide

These break no written rule, but could hurt a student. I saw each one.

7. **Should the arithmetic pass if she never divides?** "Mostly worked" prints 3,750 over 250. Typing "3750/250" is "Right first time", and the page then shows "= 15 mL". Six such answers took Oral liquids to "On your own", where an undivided fraction still passes. So she can be told that she needs no help without once placing a decimal point in a quotient.
8. **Should a double tap on "More help" do the stage for her?** At "Partly worked", the first tap turns that button into "Show me", and the second presses it, even 0.12 seconds later. The stage is done and marked "Shown the answer", which costs a step of help. It happens in all three stages.
9. **Should the chain that the page laid count as her dangerous error?** In Amount given, with the setup "Mostly worked", the missing tile is mcg to mg. Pressing "Check the chain" before touching anything is a thousandfold slip, which follows her into every topic. In Oral liquids, the same press is a "Missing link".
10. **Should the syringe in Amount given say what it shows?** The answer "0.14 mg" is drawn with a syringe filled to 1.7, on a scale with no unit. That's the 1.7 mL that was given, but nothing says so, and it looks like a tenfold error. In the other topics, the syringe shows the answer.
11. **Should "drops a minute" be read as a unit?** The question asks "At how many drops a minute (gtt/min)…", but an answer in those words is told that they "couldn't be read as a unit". It costs nothing.
12. **Should the glowing fact be marked in another way too?** She's told to "Pick the glowing fact". In high contrast, it looks just like the facts that are already in the chain, and its name for a screen reader doesn't mark it out.
