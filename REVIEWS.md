# Reviews

## 8 January 2027, at 6164ee4

The built page was driven in Chromium, with real key and mouse events. There are three bugs, all in entering a figure or pressing Download CSV. No release, volume or verdict was wrong for the figures that the page held.

### What was tried

- 300 generated rivers, with 1 to 12 stretches, steps from 1 to 1,000, and with and without a forecast, against a model written apart from the code. Every kind of answer, every cell of 197 files, their balances and 51 searches for the best start agreed.
- Odd numbers and forecast lines, dates typed a key at a time, and entries cut off by a press, on windows from a phone's to a desktop's.
- A forecast that ends today or yesterday, in three time zones, with four kinds of answer.
- Two tabs, replacing a typed schedule and undoing that, a save that's cut short or from before steps, full storage, and changing the river while it plays or while the table is on a later page.
- 90 forecast lines, 12 stretches and a need of 1,000,000 ML. The best start took under a second.

### Bugs

Each starts from the first example, filling from 11 March 2030.

**1. A start date that's refused still moves the schedule, to a date that nobody entered.**

- Input: in "Start filling on", type the keys 04312030, for 31 April 2030, which doesn't exist. (This browser's field has the month first.) Press Download CSV, and then press it again.
- Right answer: the first press makes no file, and the start is 11 March again. README says that a field that's left with text that isn't valid "gets its old value back".
- What it did: the first press made no file, but the field was "put back" to 3 April 2030, and that was saved. The second press made a file that opens the dam on 24 March in place of 1 March. Nothing says that the start has moved.
- Likewise, 02302030 gave 3 February 2030, and 11201999 gave 20 November 2030. If the field is left by Tab or a click on another field, it goes on showing 04/31/2030, while the page shows a "Workable" schedule for 3 April.
- One Undo doesn't bring the old date back, but gives 11 April. Even a valid date, 04252031, takes four Undos, through three dates that she didn't choose.

**2. A press of Download CSV can do nothing at all after a valid entry.**

- Input: in a window of 1400 by 900, scroll to the foot of the page, where both "Volume needed" and Download CSV are in sight. Type 1000 as the volume, and click Download CSV without pressing Enter.
- Right answer: a file of two days at 4,729 ML. README says "A valid entry goes into the file", and that a press is stopped only by text that isn't valid, which the page then names.
- What it did: it showed the new schedule, with the button in another place, but made no file and gave no message. A second press worked. If she doesn't notice, the newest file in her downloads is for the old figures.
- It was the same with a volume of 600 or a threshold of 700, and at 1920 by 1080.

**3. A double click on Download CSV makes two files.** This one is minor.

- Input: double-click Download CSV, with every field valid.
- Right answer: one file. README says "A double click is one press."
- What it did: it downloaded the same file twice.

### For the owner to decide

These follow README's rules, but could cost water or mislead.

1. **Should the page say when the step is what's in the way?** Give The Narrows a limit of 3,500. With a step of 1, it recommends 75,110 ML over 22 days. With a step of 500, it recommends 411,000 ML over 137 days, as "Least water". With that step and a need of 4,000 ML, it says "No schedule of up to 180 days fits this river", though a step of 100 works in 31 days. Neither answer mentions the step.
2. **Should "Least water" show when a simple change uses less?** With a step of 1,000, it's 5,000 ML/day for 6 days, or 30,000 ML. Type 4000 on day 6, and 29,000 ML is workable too. Both get the same badge, and the saving isn't shown, as it would be with a forecast.
3. **Should a forecast with three columns be refused?** The lines "2030-03-11,800,950" and "2030-03-12,750,900", as from a CSV file of low and high flows, are read as 800,950 and 750,900 ML/day. The page says "No release is needed", with no warning. With tabs, such a line is refused.
4. **Should a forecast that's far in the future get a warning, as one that has ended does?** Paste 2000, 3000, 4600, 3000 and 2000 from 11 March 2031, a slip for 2030. Its 1,240 ML counts, so the release of March 2030 is "Workable" with only 1,760 of the 3,000 ML. The only signs in the answer are the year in its last date and in "From the river itself".
5. **Should Find the best start wait while the forecast's text is refused?** Paste a new forecast with a bad line over an old one, and press it. It moves the start to the best one for the old forecast. The note under the box does say that the old one is still used, and no file can be made until it's mended.

### What README calls proved

One sentence said more than its claims, and is corrected. "A tie goes to the shortest" is proved of the length that's picked as best, but the schedule that's shown is only proved to have the same totals. In a scratch copy that showed the longest option when its totals were the same, all 186 claims and 229 tests still passed. The page as committed does show the shortest.

## 8 January 2027, a second review, at fb000ec

This one looked where the first didn't, again with the built page in Chromium. It found three more bugs, all minor. No release, volume or verdict was wrong for the figures that the page held. The first question for the owner matters more than any of the bugs. The code hasn't changed, so the first review's bugs are still open.

### What was tried

- About 1,200 random actions, in runs of up to 40, on the fields, the buttons, the slider, the forecast and the examples. After each, the fields, the verdict, the table, the readouts, the scene's peaks, the toll, "Working upstream" and the forecast's bars agreed with a model written apart from the code. Every Undo and Redo gave the right save.
- Dragging a stretch by mouse and by touch in the middle of an entry, and then downloading. Double clicks on the other buttons, and through the question about replacing a schedule. Escape and Ctrl+Z.
- Leaving the page and coming Back after another tab has saved, with and without the browser's cache. Changing tabs in the middle of an entry, and storage that's blocked.
- Changing the figures of a schedule that's under way.
- Printing on A4, a dark phone, and playing 12 stretches of 60 days with a forecast for 2199.

A day-first date field still hasn't been tried, since this Chromium has only US English.

### Bugs

Each starts from the first example, filling from 11 March 2030.

**1. Add a day and Drop the last day can do nothing after a release is typed.** This is like the first review's bug 2, but for other buttons.

- Input: type 4000 on day 5, and click Add a day without pressing Enter.
- Right answer: six days, the last two at 4,000 ML. The entry is valid and the button is enabled. It does add the day after typing 5200 on day 2, which leaves the schedule workable.
- What it did: it took the 4000 and showed the shortfall above the button, which moved down. No day was added until a second click. Drop the last day did the same, at widths of 390, 1400 and 1920.

**2. One kind of typed schedule is replaced without asking.**

- Input: to try the same 25,450 ML over ten days, press Add a day five times, and type 2545 on all ten days. Then press Longer or Use least water, or open an example.
- Right answer: it asks first. README says that "the page asks before an example or another schedule replaces what you typed".
- What it did: it replaced the ten releases at once, though they were marked "Your own schedule". Undo brought them back. They're the releases that "Same water, spread thin" has for that length, but that case was never tried.

**3. Ctrl+Z after pasting a forecast joins the old one to the new one.**

- Input: enter the lines "2030-03-11, 800" and "2030-03-12, 900". Select them, and paste two spreadsheet rows over them: 11/3/2030 with 1800, and 12/3/2030 with 1900. Press Tab, and then Ctrl+Z.
- Right answer: the old forecast comes back, as it does if the paste was in the box's standard form. Or else nothing changes, as in a number field that the page has rewritten.
- What it did: the box held both forecasts, with the line "2030-03-12, 19002030-03-11, 800" where they met. That text was refused and stopped Download CSV, and the plan stayed on the new forecast. The page's own Undo mended it.

### For the owner to decide

These follow README's rules, but could cost water or mislead.

1. **Should days that have passed keep their releases?** A schedule that's under way is worked out afresh when a figure changes, past days and all. It stays "Workable", and its warning is the same as before: "Unless it did, start filling on a later date". The dam did open, so she has no reason to act. Both cases are on 8 January 2027, filling from 15 January, so three days have left the dam.
   - With a forecast of 2000 on five days, the file says 3,354 ML/day. Update it to 1500, 1500, 1500, 2400 and 2400. The new file has 4,077 for the three past days, cuts the other two to 2,776, and promises 3,000 ML. With the 3,354 that really left, the wetland gets 2,400 ML.
   - With no forecast, the file says 5,090 ML/day. Paste 1500 for five days, and every day becomes 4,077, with no limit broken. The water that really left takes The Narrows to 5,589 ML/day, and its limit is 5,000.
   - The page gives the true answer in both cases if she types the past releases back in, but nothing tells her to.
2. **Should a print say that it leaves days out?** With a need of 25,000 ML, the schedule has 40 days. On A4, "The daily schedule" is marked "Workable" and stops at day 25, which is 15,625 ML. The count of rows that's under the table on screen isn't on the paper, so nothing on those sheets says that there's more.
3. **Should the page point out a saving from releasing only on high days?** Paste 2400, 800 and 800, five times over. It recommends 20,822 ML, and Find the best start does no better. Releasing 2,776 on each of the five high days, and nothing between them, is workable with 13,880 ML, a third less. The only hint is the word "even" in the badge.
4. **Should Undo bring back a refused forecast that an example cleared?** Paste a forecast with one bad line, and open the first example. The question says "You can undo this", but after Replace the box is empty and Undo is disabled.
