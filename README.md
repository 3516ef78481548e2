# Making the Units Cancel

A dosage and drip rate drill for nursing students. It's a web page with no server, written in Stet. Stet's pages are experimental. Everything in it is invented, so it's for practice only.

Each problem has an order, a label and a conversion card, and is worked in three stages.

1. **Setup.** Pick facts to lay them as tiles, and flip them until the unwanted units cancel.
2. **Arithmetic.** Multiply out your chain, and divide. Enter a whole number or a decimal, with a place to spare if its digits run on.
3. **Writing.** Round once, and write the answer with its unit, a leading zero and no trailing one.

There are eight topics, from tablets to mcg/kg/min. Each stage of each topic has its own help, which goes from mostly worked to partly worked, to hints, to none. A topic that goes wrong comes back for review. Your progress and the problem that you're on are saved in the browser.

    stet run --watch    # serves it at http://127.0.0.1:8080, and needs Node 22.15 or later
    stet test           # some of the tests need Chromium
    stet prove
    stet release        # writes the site to site/dist

## The rules that it keeps

The proofs cover how your work is judged and marked, and what that does to your progress. The page around them is only tested: that it passes on what you click and type, that it shows the right thing, that it throws your progress away only when you start over, and that it never crashes.

**Any chain of true facts that gives the right quantity and unit is accepted.**
- Proved: a chain passes exactly when all its tiles are the problem's facts, its units cancel to the ones asked for, and its value equals the answer. Its length, order and route don't matter. Every unit counts, including both of those below the line in mcg/kg/min.
- Proved: during the setup, any of the facts can be laid, and any tile flipped or removed, with no limit on their number. Checking a chain doesn't change it.
- Proved: help leaves a right chain as it is, and otherwise keeps every tile that's on the route closest to yours. Finding the closest route is only tested.
- Proved: the chain that you take on to the arithmetic is a right one, even if "Show me" laid it.
- Checked whenever a problem is made or loaded: its own solution, which sets the answer, uses only its facts and cancels to the units asked for, and its conversions are the card's. It's proved that no problem gets around this check.
- Only tested: making problems. Their answers are compared with textbook formulas, and every route through their facts has to give the same one.

**Fractions are exact until the final rounding.**
- Proved: a chain's value is the exact product of its tiles, and rounding gives the nearest number, with a half going up.
- Proved: the arithmetic passes a whole number or a decimal that's exact, or a decimal with more places than the final answer needs, and nothing else. The decimal has to be out by less than one in its last place, and by less than 10%. No more than six places are compared.
- Proved: you never pass the arithmetic with a fraction, or with words after your number. Once it's been read, a fraction that equals the exact result leaves your problem and your progress just as they were, at every step of help. It's only tested that you're asked to divide, and that any other fraction is judged by its value.
- Only tested: a result that you've already rounded for the final answer costs nothing, and you're asked for another place. It's proved that no result that's 10% out or more is let off this way.
- Proved: a written answer is accepted only if it's this problem's rounded number, plainly written, with the right unit. Such an answer always is, unless it's zero. The unit may be left off only while the stage is mostly worked, where the page prints it.
- Proved: a number that's read has just the digits that were typed, with its point in the same place. Nothing like .5, 5.0 or 05 counts as plainly written.
- Only tested: that a well-written number is read and counts as plain, splitting what was typed into numbers and units, the units' spellings, printing numbers, and which unit and how many places each topic asks for.

**A tenfold error is never a near miss.**
- Proved: once it's been read, a result or an answer that's at least ten times too large or small is marked dangerous, and the stage isn't passed. A wrong unit is counted in the size, so that 2.5 L is 2,500 mL and 1 kg is a million mg. If it measures something else, the number is judged as it stands.
- Proved: a wrong chain of your own is a thousandfold slip, and dangerous, exactly when adding, removing or flipping metric tiles (g to mg, mg to mcg, L to mL) would make it right, and its number is at least 1,000 times out. Every other wrong chain of your own is an ordinary mistake, however far out it is. The advice gives the true size and direction, and says to flip a conversion that's upside down, which is only tested.
- Proved: a stage's mark never gets better within a problem, whether a right answer, a near miss or a request for help comes next. A stage that's marked dangerous has all its help back in the next problem, even after a skip.
- Proved: whatever is called a near miss is less than 10% from the exact answer, and a wrong chain is never one.
- Only tested: no spelling that the page reads hides a slipped point, or a unit of the wrong size. A unit that measures something else, as in "42 mL/min" for 42 gtt/min, is an ordinary mistake.
- Only tested, in both the arithmetic and the writing: words that can't be read after a unit of the right kind never hide a tenfold error, and never make the right amount dangerous. "Extra words" below has the rule. It's proved that what can't be read whole is judged only if it was sized at seven times out or more.

**You're never blamed for the page's own chain.**
- Proved: an unfinished chain is let off exactly when it's empty, or has just the tiles that the page lays at your present step of help, in any order. Those are the ones that the problem would be dealt with at that step, or that "More help" laid for the route that you were on. Any other chain is your own, even if some of its tiles were laid for you.
- Proved: a check that's let off doesn't pass, and leaves your problem and your progress just as they were.
- Proved: the chain that you're dealt costs nothing to check, and nor does one in which help laid every tile.
- Only tested: how many tiles each step lays, that all this outlasts a reload, and that you're asked to fill the gap.

**A typing slip costs nothing, and never passes.**
- Proved: once it's been read, a written answer is a typing slip if it has the right unit, and its number is plainly written and one keystroke from the right one. A keystroke is one character left out, one typed twice, or two neighbors swapped. The unit may be left off where the page prints it, and "cc" isn't the right unit.
- Proved: there are just two exceptions, which are a number that the exact answer rounds to, and one that's seven times out or more. Nothing else is a typing slip. So "22.5" for 2.5 isn't one, and "11.9" for 1.9 is.
- Proved: a typing slip leaves your problem and your progress just as they were. So however often it happens, it never passes the stage, leaves no mark, wipes none out, adds nothing to Recent problems and doesn't make the topic due.
- Only tested: printing the right number to compare yours with, and telling whether the exact answer rounds to yours. So is that the page asks you to check your typing, leaves it in the field, and doesn't give the right number.

**Help is withdrawn gradually, and separately for each stage of each topic.** Here "running" and "the next problem" mean that topic's problems, whatever comes between.
- Proved: a mark in one topic never moves another topic's standing.
- Proved: a stage loses one step of help at a time, and only by being right first time twice running. A single near miss in between keeps your streak, and so does being right with the extra help that follows a dangerous error. One stage's mark never moves another's help.
- Proved: a stage's mark is the worst of its own slips and requests for help. Right work and typing slips leave it alone. How much each slip counts, such as that "No unit" is a mistake, is only tested, apart from what's proved above about dangerous errors and near misses.
- Proved: an ordinary mistake or "Show me" brings back one step for the next problem, if there's one to bring back. Being right first time brings back none.
- Proved: a near miss or "More help" is a close call. One brings back no help, but close calls in two problems running bring back one step, and then their count and your streak start again.
- Proved: any other mark restarts that count, except being right first time with the extra help that follows a dangerous error. That leaves the count alone, as does a stage that's left unfinished and unmarked. It's only tested that the count outlasts a reload, and is zero in older saves.
- Only tested: what each step shows.

**A dangerous error follows you.**
- Proved: it brings back all of that stage's help in its own topic. The stage then stays mostly worked in every topic, until you pass it yourself in a later problem, with no dangerous error in it. No skip, change of topic or "Show me" gets you out of that. Otherwise a stage is dealt with its topic's own help.
- Proved: where that's more help than the topic's own, being right first time leaves the stage's standing as it was, and any other mark counts as usual.
- Only tested: that it outlasts a reload, and that the page says why the help is there and what ends it.

**Weak topics come back, and none is left out.**
- Proved: any mark but "Right first time" makes a topic due, even after a skip. It stays due until you finish two of its problems running with every stage right first time. A problem that's left unfinished and unmarked neither counts nor breaks the two.
- Proved: in the mix, an even-numbered problem is a review exactly when a topic is due, other than the one just left. It's of the one with the most help of its own, and a tie goes to the one that you've gone longest without. Any other problem is of the topic that you've gone longest without. Every problem counts as dealt, however you leave it. A chosen topic is always the one dealt, and never as a review.
- Proved: in the mix, no topic comes twice running, and any 16 problems running include all eight.
- Only tested: the mark on a review, and all that Progress shows. That's each topic's own help, its weak stage, whether it's due, the headline, the "Practice" buttons, and your requests for help beside your slips.

**Earlier saves load whole.**
- Proved: once such a save has been read, every topic has its three standings, none is due from earlier problems, and the history and the count of finished problems stay.
- Only tested: reading it, that its problem, marks and chosen topic stay, and that only that problem's topic counts as dealt.

**Slips are told apart.** An inverted factor, an irrelevant fact, a thousandfold slip, faulty rounding and a dozen others each get their own name and advice. An ordinary mistake in a chain is named by comparing it with the valid route that it's closest to. This is only tested, apart from which chains are thousandfold slips and which answers are typing slips. A number that's ten times out is proved to be dangerous. The mark for one that's seven to ten times out is only tested, and so is whether a number's error is called tenfold or thousandfold.

**A picture never contradicts the answer.** This is only tested. Every syringe shows that its scale is in mL. In Amount given, where the answer is in mg, it holds the liquid that was given, and says so, both in the picture and to a screen reader.

**No real medicine is named.** This is only tested. Names come from a fixed list of twelve, and each has to be two words from a short list of storybook ones. Every file that the page is built from in this project is searched for about 380 common generic and brand names, and for the endings of drug classes.

**Choosing a topic never loses work on an unfinished problem.**
- Proved: the problem is kept exactly when it's unfinished, and its chain differs from the one that was dealt, or it has a slip, a request for help or a passed stage. Otherwise it's replaced at once, and counted as it would be by moving on.
- Only tested: your typing and feedback stay too, the topic is saved, and the page says that it starts with the next problem.

**Saved work is checked as it's loaded.** If its problem fails the check above, or its chain has a tile that isn't one of the facts, or is past the setup without canceling, that problem is dropped along with its marks, and the next is dealt. The dropped problem still counts as dealt, if its topic can be read. The proofs about help, dangerous errors and the mix leave out the problem that takes its place. Your earlier progress is kept, unless it can't be read either, and then the page starts afresh and tells you so. It's only tested that honest work always loads, that progress outlasts a refused problem, and that you're told of a fresh start, but not on a first visit. It's proved that "Start over" asks first, if pages behave as Stet's experimental model says.

## Extra words

An answer that can't be read whole is still sized, and so is any result in the arithmetic that has words after it, whether it's a decimal or a fraction. If its words begin with a known unit that measures what the question asks for, the amount is sized in that unit, whatever follows. Otherwise the number is sized as it stands, unless more digits follow. What's seven times out or more is dangerous. Anything less costs nothing and doesn't pass.

So for 6.4 mL, "6.4 L PO", "64 mL q4h" and "64 mills" are dangerous, and "6.4 mL PO" and "6.4 lots" cost nothing.

## Choices where the brief is silent

A nursing program may teach some of these differently.

- Oral liquids and dose rates round to the tenth, injections and mg to the hundredth, and drops and plain pump rates to whole numbers. Tablets come in halves, and 1 kg is 2.2 lb.
- A unit may be spelled out, or written as "mls", "mgs", "hrs" or "mins", and one full stop after it is ignored. So is "/dose" or "per dose" where the question asks for one dose: in Tablets, Oral liquids, Injections and Doses by weight. The full stop may come before that or after it, but not inside a rate, as in "mL./hr".
- The decimal mark is a point. "2,5" isn't guessed at, and like any typo that can't be read, it costs nothing. When a written answer's number was read and its words weren't, and it isn't dangerous, the nudge quotes those words.
- A number is faulty rounding if the exact answer rounds to it, up or down, to a whole number or a decimal place. In the arithmetic, so is any result that's less than 3% out, since a factor may have been rounded, and any that's 10% out or more is at least a miscalculation. Rounding to the nearest ten doesn't count, so "40 gtt/min" for 41.666… is a wrong number.
- A keystroke is counted in the number as it was typed, so a point or a comma is a character, and "4.6" isn't a typing slip for 6.4.
- A number that's out by seven times or more counts as a tenfold error, and by 700 to 1,500 times as a thousandfold slip. It's dangerous even if it's one keystroke from the right one.
- Recent problems includes one that you skipped after a slip or a request for help, and "What trips you up" counts out of those listed.
- The conversion card stays when all the help is gone, since tiles are picked from it. It's the same for every problem.

## Limits

Reading what you type:

- "6,429" is read as thousands, and "2250 mL/350" is sized as 2,250 mL.
- "drops a minute" and "1 1/2 tablets" can't be read as written.
- The unit has to come first, as a whole word, which ends at anything but a letter. "6.4 LPO" and "6.4 oral L" are sized as 6.4 mL, and cost nothing.
- A unit that the page doesn't know, or that measures something else, isn't counted. So "6.4 µL" costs nothing, and "6,400 µL" is dangerous though it's the right amount. With digits after it, as in "64 mills q4h", nothing is sized, and it costs nothing.
- A rate needs both of its units, joined by "/" or "per". For 125 mL/hr, "125 L/hr IV" is dangerous, but "125 L an hour" and "1000 mL over 8 hr" cost nothing.
- Nothing after the unit is understood. "64 mL over 10 doses" and "6.4 L/day" are dangerous, and "6.4 mL x 10" costs nothing.
- A number that can't be read isn't sized, so "64. mL" and "64,3 mL" cost nothing. Nor is a fraction in the writing, or one that's half typed in the arithmetic, such as "2250/".

Using the page:

- A double tap on "More help" at "Partly worked" presses "Show me".
- The glowing fact isn't marked out for a screen reader or in high contrast.
- "Skip" drops a problem without asking first, though its marks still count. A reload drops typing that hasn't been checked.

Saved work:

- A damaged problem is dropped with no notice, and a browser that's killed may lose the last few seconds of work.
- Work that was edited by hand and still passes is trusted, such as a changed mark, or a dose that was changed everywhere.
- Earlier saves didn't record requests for help, so their past problems list none. Their current problem lists them, apart from a "Show me" in a stage that also has a mistake.
- Earlier saves didn't record the tiles that "More help" laid. If those were on another route than the problem's own, they count as yours, in that one problem.
- An earlier release of the page can't read what this one saves.

Medicines:

- The real names that are searched for were listed from memory and not from a register of medicines, so a rarer name in a sentence could get past. The twelve names haven't been checked against a register either. A nudge may quote your own words back to you, whatever they are.

## The code

site/src/rules/ has the rules and their claims, with no vars or views. session.stet holds the saved state, and views/ draws it. site/no_real_medicines.tests searches the page's files for real medicines.

It uses Stet's look, icons, tabs, dialog and data table. It leaves out extra/sortable, since the order of tiles never matters and dragging would suggest that it does. It leaves out toasts, since feedback has to stay beside the work.
