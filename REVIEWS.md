# Reviews

## 8 January 2027, at 6164ee4

The built page was driven in Chromium, with real key and mouse events. There are three bugs, all in entering a figure or pressing Download CSV. No release, volume or verdict was wrong for the figures that the page held.

### What was tried

- 300 generated rivers, with 1 to 12 stretches, steps from 1 to 1,000, and with and without a forecast, against a model written apart from the code. Every kind of answer, every cell of 197 files, their balances and 51 searches for the best start agreed.
- Odd numbers and forecast lines, dates typed a key at a time, and entries cut off by a press, on windows from a phone's to a desktop's.
- A forecast that ends today or yesterday, in three time zones, with four kinds of answer.
- Two tabs, replacing a typed schedule and undoing that, a save that's cut short or from before steps, full storage, and changing the river while it plays or while the table is on a later page.
- 90 forecast lines, 12 stretches and a need of 1,000,000 ML. The best start took under a second.

### Bugs

Each starts from the first example, filling from 11 March 2030.

**1. A start date that's refused still moves the schedule, to a date that nobody entered.**

- Input: in "Start filling on", type the keys 04312030, for 31 April 2030, which doesn't exist. (This browser's field has the month first.) Press Download CSV, and then press it again.
- Right answer: the first press makes no file, and the start is 11 March again. README says that a field that's left with text that isn't valid "gets its old value back".
- What it did: the first press made no file, but the field was "put back" to 3 April 2030, and that was saved. The second press made a file that opens the dam on 24 March in place of 1 March. Nothing says that the start has moved.
- Likewise, 02302030 gave 3 February 2030, and 11201999 gave 20 November 2030. If the field is left by Tab or a click on another field, it goes on showing 04/31/2030, while the page shows a "Workable" schedule for 3 April.
- One Undo doesn't bring the old date back, but gives 11 April. Even a valid date, 04252031, takes four Undos, through three dates that she didn't choose.

**2. A press of Download CSV can do nothing at all after a valid entry.**

- Input: in a window of 1400 by 900, scroll to the foot of the page, where both "Volume needed" and Download CSV are in sight. Type 1000 as the volume, and click Download CSV without pressing Enter.
- Right answer: a file of two days at 4,729 ML. README says "A valid entry goes into the file", and that a press is stopped only by text that isn't valid, which the page then names.
- What it did: it showed the new schedule, with the button in another place, but made no file and gave no message. A second press worked. If she doesn't notice, the newest file in her downloads is for the old figures.
- It was the same with a volume of 600 or a threshold of 700, and at 1920 by 1080.

**3. A double click on Download CSV makes two files.** This one is minor.

- Input: double-click Download CSV, with every field valid.
- Right answer: one file. README says "A double click is one press."
- What it did: it downloaded the same file twice.

### For the owner to decide

These follow README's rules, but could cost water or mislead.

1. **Should the page say when the step is what's in the way?** Give The Narrows a limit of 3,500. With a step of 1, it recommends 75,110 ML over 22 days. With a step of 500, it recommends 411,000 ML over 137 days, as "Least water". With that step and a need of 4,000 ML, it says "No schedule of up to 180 days fits this river", though a step of 100 works in 31 days. Neither answer mentions the step.
2. **Should "Least water" show when a simple change uses less?** With a step of 1,000, it's 5,000 ML/day for 6 days, or 30,000 ML. Type 4000 on day 6, and 29,000 ML is workable too. Both get the same badge, and the saving isn't shown, as it would be with a forecast.
3. **Should a forecast with three columns be refused?** The lines "2030-03-11,800,950" and "2030-03-12,750,900", as from a CSV file of low and high flows, are read as 800,950 and 750,900 ML/day. The page says "No release is needed", with no warning. With tabs, such a line is refused.
4. **Should a forecast that's far in the future get a warning, as one that has ended does?** Paste 2000, 3000, 4600, 3000 and 2000 from 11 March 2031, a slip for 2030. Its 1,240 ML counts, so the release of March 2030 is "Workable" with only 1,760 of the 3,000 ML. The only signs in the answer are the year in its last date and in "From the river itself".
5. **Should Find the best start wait while the forecast's text is refused?** Paste a new forecast with a bad line over an old one, and press it. It moves the start to the best one for the old forecast. The note under the box does say that the old one is still used, and no file can be made until it's mended.

### What README calls proved

One sentence said more than its claims, and is corrected. "A tie goes to the shortest" is proved of the length that's picked as best, but the schedule that's shown is only proved to have the same totals. In a scratch copy that showed the longest option when its totals were the same, all 186 claims and 229 tests still passed. The page as committed does show the shortest.
