# Making the Units Cancel

This page is a drill for nursing students who are learning to work out doses and drip rates. You pick facts from a made-up order and label, lay them as tiles, and flip them until the unwanted units cancel. Then you do the arithmetic, and write the answer. The page names each slip, and takes its help away as you improve.

There are eight topics, from tablets to mcg/kg/min. Everything is invented, so it's for practice only. The page has no server, and saves your progress and your problem in the browser.

## Run it, and work the first problem

You need Stet, whose pages are experimental, and Node 22.15 or later. Run this in the project's folder, and open http://127.0.0.1:8080.

    stet run --watch

A first visit asks "How many Drizzlepuff tablets make one dose?" The order is for 0.9 g, and the page has laid two tiles that turn it into mg.

1. Click the glowing fact on the label, "300 mg per tablet". It becomes the third tile.
2. Click "Flip" on that tile, so that mg cancels. The page now says "Units left tablets".
3. Click "Check the chain". The arithmetic opens, and shows 900 over 300.
4. Type `3`, and click "Check the result".
5. Type `3 tablets`, and click "Check the answer". All three stages are marked "Right first time".
6. Click "Next problem", which is about an oral liquid.

If you've been here before, you get this problem back by clicking "Progress", "Start over", "Erase my progress" and "Practice".

## What is proved, and what is only tested

The proofs cover how your work is judged once it's been read, and what that does to your progress. The page around them is only tested: that it passes on what you click and type, shows the right things, keeps your work through a reload, loses your progress only when you start over, and never crashes.

- **Chains.** It's proved which chains pass, which are dangerous and which cost nothing, that you can lay any chain, and that help keeps your right tiles. Finding your closest route, how many tiles help lays, the advice, and naming an ordinary slip are only tested.
- **Problems.** Each one's solution is checked whenever it's made or loaded, and it's proved that none gets around that check. Making them is only tested, against textbook formulas and along every route.
- **Results and answers.** It's proved that values are exact, that rounding is right, which results and answers pass, and which are typing slips. It's also proved that a number has just the digits and point that you typed, that .5, 5.0 and 05 aren't plain, and that an exact fraction costs nothing. The rest of reading and printing numbers and units is only tested. So are each topic's unit and places, whether the exact answer rounds to your number, and what a rounded result or a wrong fraction costs.
- **Tenfold errors.** It's proved that a result or an answer that's ten times out is dangerous, that a near miss is less than 10% out, and that no result that's further out is let off as rounding. The mark for seven to ten times out is only tested, as is whether the error is called tenfold or thousandfold. Words that can't be read are proved to count only at seven times out or more, but finding the unit in them is only tested.
- **Your progress.** The rules on marks, help, dangerous errors, reviews and choosing a topic are proved, except for the problem that replaces a damaged one. Which mark each ordinary slip gets is only tested, and so are what each step of help shows and all of Progress.
- **Saves.** It's proved that an earlier save keeps its standings, history and count once it's been read, and that "Start over" asks first, if pages behave as Stet's experimental model says. Reading and rescuing saves are only tested.
- **Pictures and medicines** are only tested.

## The rules

### Setting up the chain

- You can lay any of the facts, and flip or remove any tile, with no limit on their number. Checking a chain doesn't change it. The conversion card is the same for every problem, and stays when all the help is gone.
- A chain passes exactly when its tiles are the problem's facts, its units cancel to the ones asked for, and its value equals the answer. Its length, order and route don't matter. Every unit counts, including both of those below the line in mcg/kg/min.
- A problem's own solution sets its answer, and every route gives the same one. It uses only the problem's facts, whose conversions are the card's, and cancels to the units asked for.
- An unfinished chain costs nothing exactly when it's empty, or has just the tiles that the page lays at your present step of help, in any order. Those are the ones that the problem would be dealt with at that step, or that "More help" laid for your route. You're asked to fill the gap. Any other chain is your own.
- A wrong chain of your own is a thousandfold slip exactly when adding, removing or flipping metric tiles (g to mg, mg to mcg, L to mL) would make it right, and it's at least 1,000 times out. The advice gives the true size and direction, and says to flip a conversion that's upside down. Any other is an ordinary mistake, however far out it is, and is named by comparing it with the closest route.
- Help leaves a right chain as it is, and otherwise keeps every tile that's on your closest route. The chain that you take on to the arithmetic is a right one, even if "Show me" laid it.

### Doing the arithmetic

- Fractions are exact until the final rounding. A whole number or a decimal passes if it's exact. So does a decimal with more places than the final answer needs, if it's out by less than one in its last place, and by less than 10%. No more than six places are compared.
- Nothing else passes. The exact fraction costs nothing, and you're asked to divide. Any other fraction is judged by its value.
- A result that you've already rounded for the final answer costs nothing, and you're asked for another place.

### Writing the answer

- Round once, to the nearest number, with a half going up. Oral liquids and dose rates round to the tenth, injections and mg to the hundredth, and drops and plain pump rates to whole numbers. Tablets come in halves, and 1 kg is 2.2 lb. A nursing program may teach these, or other rules here, differently.
- An answer passes exactly when it's the rounded number, isn't zero, is plainly written, and has the right unit. Nothing like .5, 5.0 or 05 is plain, and "cc" isn't the right unit. The unit may be left off only while the stage is mostly worked, where the page prints it.
- A unit may be spelled out, or written as "mls", "mgs", "hrs" or "mins", and one full stop after it is ignored. So is "/dose" or "per dose" in Tablets, Oral liquids, Injections and Doses by weight. The full stop may come before that or after it, but not inside a rate, as in "mL./hr".
- A typing slip has the right unit, and a plainly written number that's one keystroke from the right one. That's one character left out, one typed twice, or two neighbors swapped. A point or a comma is a character, so "4.6" isn't a typing slip for 6.4. Nor is a number that the exact answer rounds to, or one that's dangerous, so "22.5" for 2.5 isn't one, and "11.9" for 1.9 is. A typing slip costs nothing and stays in the field, and you're asked to check it without being given the right number.
- The picture never contradicts the answer. Every syringe shows that its scale is in mL. In Amount given, it holds the liquid that was given, and says so, to a screen reader too.

### Numbers that are wrong or can't be read

- A result or an answer that's seven times out or more is dangerous, and never a near miss. It's a thousandfold slip from 700 to 1,500 times out, and otherwise a tenfold error.
- Your unit is counted in the size, however it's spelled, so 2.5 L is 2,500 mL and 1 kg is a million mg. If it measures something else, the number is judged as it stands, so "42 mL/min" for 42 gtt/min is an ordinary mistake.
- A number is faulty rounding if the exact answer rounds to it, up or down, to a whole number or a decimal place. In the arithmetic, so is any result that's less than 3% out, since a factor may have been rounded, and any that's 10% out or more is at least a miscalculation. Rounding to the nearest ten doesn't count, so "40 gtt/min" for 41.666… is a wrong number. A near miss is always less than 10% out.
- A typo that can't be read costs nothing. That includes "2,5", since the decimal mark is a point. If only an answer's words can't be read, the nudge quotes them.
- A result with words after it never passes but is still sized, and the same goes for an answer that can't be read whole. If the words begin with a known unit of the kind that's asked for, the amount is sized in that unit, whatever follows. Otherwise the number is sized as it stands, unless more digits follow. What isn't dangerous costs nothing. So for 6.4 mL, "6.4 L PO", "64 mL q4h" and "64 mills" are dangerous, and "6.4 mL PO" and "6.4 lots" cost nothing.

### Marks and help

Each of sixteen slips, such as an inverted factor or an irrelevant fact, has its own name and advice. A stage's mark is the worst of its own slips and requests for help, so it never gets better within a problem. Whatever costs nothing doesn't pass either, and leaves your problem and your progress just as they were, however often it happens.

Each stage of each topic has its own help, which goes from mostly worked to partly worked, to hints, to none. A mark never moves another stage's help, or another topic's standing. Here "running" means that topic's problems, whatever comes between.

- Being right first time twice running takes away one step, and nothing else does. It never brings help back. A single near miss in between keeps your streak.
- An ordinary mistake or "Show me" brings back one step for the topic's next problem.
- A near miss or "More help" is a close call. One brings back no help. Two running bring back one step, and then their count and your streak start again. Any other mark restarts that count.
- A stage that's left unfinished and unmarked changes nothing.
- A dangerous error doesn't pass, brings back all of that stage's help in its topic, and follows you. The stage stays mostly worked in every topic until you pass it yourself in a later problem, with no dangerous error in it. No skip, change of topic or "Show me" gets you out of that, and the page says why the help is there and what ends it. Where it's more help than the topic's own, being right first time leaves your step, streak and close calls as they were, and any other mark counts as usual.

### Which topic comes next

- Any mark but "Right first time" makes a topic due, even after a skip. It stays due until you finish two of its problems running with every stage right first time. A problem that's left unfinished and unmarked neither counts nor breaks the two.
- In the mix, an even-numbered problem is marked as a review exactly when a topic is due, other than the one just left. It's of the due topic with the most help of its own, and a tie goes to the one that you've gone longest without. Any other problem is of the topic that you've gone longest without. Every problem counts as dealt, however you leave it. So no topic comes twice running, and any 16 problems running include all eight.
- A topic that you choose is saved, and is always the one dealt, never as a review.
- Choosing a topic never loses work. Your problem stays exactly when it's unfinished, and has a slip, a request for help, a passed stage, or a chain that differs from the dealt one, even in its order. Your typing and feedback stay too, and the page says that the topic starts with the next problem. Otherwise the problem is replaced at once, and counted as if you had moved on.
- Progress has a headline, and shows each topic's own help, its weak stage, whether it's due, and a "Practice" button. Recent problems lists your requests for help beside your slips, and includes a problem that you skipped after either. "What trips you up" counts out of those listed.

### Saved work

- Honest work always loads. A saved problem is damaged if its solution breaks the rule above, or its chain has a tile that isn't one of the facts, or is past the setup without canceling. It's dropped along with its marks, and the next is dealt. It still counts as dealt, if its topic can be read.
- Your earlier progress is kept, unless it can't be read either. Only then does the page say that it's starting afresh. "Start over" asks first.
- Earlier saves load whole, with their problem, marks, chosen topic, history and count of finished problems. If one is from before each topic had its own help, every topic gets its three standings, none is due from past problems, and only the current problem's topic counts as dealt. If it's from before close calls were counted, it has none.

### Medicines

No real medicine is named. Names come from a fixed list of twelve, and each is two words from a short list of storybook ones. Every file in this project that the page is built from is searched for about 380 common generic and brand names, and for the endings of drug classes.

## Limits

These are the limits on reading what you type.

- "6,429" is read as thousands, and "2250 mL/350" is sized as 2,250 mL.
- "drops a minute" and "1 1/2 tablets" can't be read as written.
- Among extra words, the unit has to come first, as a whole word, which ends at anything but a letter. "6.4 LPO" and "6.4 oral L" are sized as 6.4 mL, and cost nothing.
- A unit that the page doesn't know, or that measures something else, isn't counted. So for 6.4 mL, "6.4 µL" costs nothing, and "6,400 µL" is dangerous though it's the right amount. With digits after it, as in "64 mills q4h", nothing is sized, and it costs nothing.
- A rate needs both of its units, joined by "/" or "per". For 125 mL/hr, "125 L/hr IV" is dangerous, but "125 L an hour" and "1000 mL over 8 hr" cost nothing.
- Nothing after the unit is understood. "64 mL over 10 doses" and "6.4 L/day" are dangerous, and "6.4 mL x 10" costs nothing.
- A number that can't be read isn't sized, so "64. mL" and "64,3 mL" cost nothing. Nor is a fraction in the writing, or one that's half typed in the arithmetic, such as "2250/".

These are the limits of the page and its saves.

- A double tap on "More help" at "Partly worked" presses "Show me".
- The glowing fact isn't marked out for a screen reader or in high contrast.
- "Skip" drops a problem without asking first, though its marks still count. A reload drops typing that hasn't been checked.
- A damaged problem is dropped with no notice, and a browser that's killed may lose the last few seconds of work.
- A save that was edited by hand and isn't damaged is trusted, such as one with a changed mark, or a dose that was changed everywhere.
- Earlier saves didn't record requests for help, so their past problems list none. Their current problem lists them, apart from a "Show me" in a stage that also has a mistake.
- Earlier saves didn't record the tiles that "More help" laid. If those were on another route than the problem's own, they count as yours, in that one problem.
- An earlier release of the page can't read what this one saves.
- The real medicines that are searched for were listed from memory, so a rarer name could get past. The twelve names haven't been checked against a register either. A nudge may quote your own words back to you, whatever they are.

## The code

`stet prove` proves the claims, `stet test` runs the tests, some of which need Chromium, and `stet release` writes the site to site/dist.

site/src/session.stet holds the saved state, and site/src/views/ draws it. site/src/rules/ has the rules and their claims, with no vars or views. These are its main files.

- setup.stet, arithmetic.stet and writing.stet each judge one stage, and return its `Verdict`. words.stet guesses at extra words, and feedback.stet has every reply.
- attempt.stet is the work on one problem, which generate.stet makes.
- progress.stet is what carries over between problems, and scoring.stet is what a problem does to it.
- dealing.stet picks the next topic and its help, and mix.stet proves that none is left out.
- drill.stet is what's saved, and rescue.stet reads it even if its problem is damaged.

A module's tests are beside it. The tests of the whole page are in site/src/, filed by subject, and share the helpers in scenes.tests. app.tests works the example above, and site/no_real_medicines.tests searches the page's files.

The page uses Stet's look, icons, tabs, dialog and data table. It leaves out extra/sortable, since the order of tiles never changes an answer and dragging would suggest that it does. It leaves out toasts, since feedback has to stay beside the work.
