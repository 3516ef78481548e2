# Making the Units Cancel

A dosage and drip rate drill for nursing students. It's a web page with no server, written in Stet. Stet's pages are experimental. Everything in it is invented, so it's for practice only.

Each problem has an order, a label and a conversion card, and is worked in three stages.

1. **Setup.** Pick facts to lay them as tiles, and flip them until the unwanted units cancel.
2. **Arithmetic.** Multiply out your chain. Enter a fraction, or a decimal with a place to spare.
3. **Writing.** Round once, and write the answer with its unit, a leading zero and no trailing one.

Each stage has its own help, which goes from mostly worked to partly worked, to hints, to none. There are eight topics, from tablets to mcg/kg/min. Your progress and the problem that you're on are saved in the browser.

    stet run --watch    # serves it at http://127.0.0.1:8080, and needs Node 22.15 or later
    stet test           # some of the tests need Chromium
    stet prove
    stet release        # writes the site to site/dist

## The rules that it keeps

**Any chain of true facts that gives the right quantity and unit is accepted.**
- Proved: a chain passes exactly when all its tiles are the problem's facts, its units cancel to the ones asked for, and its value equals the answer. Its length, order and route don't matter.
- Only tested: counting the units above and below the line, which the claim shares with the code. So is making problems. Their answers are compared with textbook formulas, and their labels with themselves.

**Fractions are exact until the final rounding.**
- Proved: a chain's value is the exact product of its tiles, and rounding gives the nearest number, with a half going up.
- Proved: a written answer is accepted only if it's that rounded number, plainly written, with the right unit. Such an answer always is, unless it's zero.
- Only tested: reading the number, its zeros and its unit from what was typed, printing numbers, and how many places the arithmetic stage asks for.

**A tenfold error is never a near miss.**
- Proved: a result or an answer that's at least ten times too large or small is marked dangerous, and the stage isn't passed. A stage with that mark has all its help back in the next problem, even after a skip.
- Proved: whatever is called a near miss is less than 10% from the exact answer, and a wrong chain is never one.
- Only tested: that a wrong unit is counted in the size, so that 2.5 L for 2.5 mL is a thousandfold slip, and that putting an error right doesn't erase its mark.

**Help is withdrawn gradually, and separately for each stage.**
- Proved: a stage loses one step of help at a time, and only by being right first time twice running. A near miss in between changes nothing. One stage's mark never moves another's help.
- Only tested: that every slip and request for help reaches its stage's mark, that an ordinary mistake brings back one step, and what each step shows.

**Slips are told apart.** An inverted factor, an irrelevant fact, a thousandfold slip, faulty rounding and a dozen others each get their own name and advice. A wrong chain is compared with the valid route that it's closest to. This is only tested.

**No real medicine is named.** Names come from a fixed list of twelve nonsense words. A test checks them against common stems of real drugs, but they haven't been checked against a register of medicines.

All that the page draws is only tested.

## Choices where the brief is silent

A nursing program may teach some of these differently.

- Oral liquids and dose rates round to the tenth, injections and mg to the hundredth, and drops and plain pump rates to whole numbers. Tablets come in halves, and 1 kg is 2.2 lb.
- The decimal mark is a point. "2,5" isn't guessed at, and like any typo that can't be read, it costs nothing.
- A number that's out by seven times or more counts as a tenfold error, and by 700 to 1,500 times as a thousandfold slip.
- In the setup, a metric conversion that leaves the number 1,000 times out is dangerous. Any other wrong chain is an ordinary mistake, however far out its number is.
- The conversion card stays when all the help is gone, since tiles are picked from it. It's the same for every problem.

## The code

site/src/rules/ has the rules and their claims, with no vars or views. session.stet holds the saved state, and views/ draws it.

It uses Stet's look, icons, tabs, dialog and data table. It leaves out extra/sortable, since the order of tiles never matters and dragging would suggest that it does. It leaves out toasts, since feedback has to stay beside the work.
