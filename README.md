# Water for the Wetland

This web page helps a water manager fill a wetland that only takes water once the river rises above its inlet. It works upstream from what the wetland needs, through each stretch's delay, losses and flow limit, to a daily release schedule for the dam. It also draws the pulse shrinking on its way down, and shows why a short, high release can use less water than a long, gentle one.

The page has no server, and your entries stay in your browser. It's written in Stet, whose pages are experimental. Volumes are in whole megaliters (ML).

## Using it

Run this in the project's folder, and open the address that it prints. It needs Stet, and Node 22.15 or later.

    stet run --watch

The page opens on an example, "A swamp below a narrow stretch", which needs 3,000 ML. For a real job, you would type your own wetland and stretches over it. To try it as it is:

1. Set **Start filling on** to 11 March 2030. The answer is "Release 5,090 ML/day for 5 days".
2. Paste these lines into **Forecast at the inlet**.

   ```
   2030-03-11, 800
   2030-03-12, 800
   2030-03-13, 900
   2030-03-14, 1400
   2030-03-15, 2100
   2030-03-16, 2400
   2030-03-17, 2300
   2030-03-18, 2000
   2030-03-19, 1600
   2030-03-20, 1200
   ```

3. Enter a **Release step** of 50, so that the releases come in round figures.
4. Press **Find the best start**. Filling now starts on Fri 15 Mar 2030, to ride the rise. (After 5 March 2030, that start is too late to be picked.) Of the 16,350 ML that's released, 6,642 are lost, 3,041 enter the wetland and 6,667 pass downstream.
5. Press **Download CSV**. The file is release-2030-03-05.csv, with releases of 3250, 2800, 2950, 3400 and 3950, and it begins like this.

   ```
   Day,Leaves the dam,Release on top of existing flow (ML),Lost (ML),Into the wetland (ML),Downstream (ML),Reaches the inlet,River at the inlet (ML/day),Note,Existing flow (ML/day)
   1,2030-03-05,3250,1322,611,1317,2030-03-15,4028,,2100
   ```

**Play the release** shows the water on its way. **Shorter** and **Longer** show what other lengths cost, and you can type over any day's release to try a schedule of your own.

## The rules

### The river

- Each day, a stretch soaks up a fixed seepage from the release, and then loses a percentage of what's left. Losses round up. The water comes out after the stretch's delay.
- **The inlet takes its share of the flow above the threshold,** and not of the whole river. That rounds down each day, and a release is never credited with the existing flow's water.
- Each day's release rides, in every stretch, on the flow that's forecast for the date when it reaches the inlet. If that date has no forecast, it rides on Existing flow.
- **What the inlet would take by itself on the forecast's dates counts toward the need,** whatever the start. Releases supply what's left, which is called *the rest*. If there's no rest, the page shows no schedule, and gives the first date by which the river meets the need.
- On other dates, only released water counts. If Existing flow is already over the inlet, the page says how fast that would fill the wetland by itself.
- A limit applies to the whole flow at the top of its stretch, and a flow that equals it is allowed. Every day of a schedule is held to the limits, even one that releases nothing.
- A release lasts up to 180 days, and a river has up to 12 stretches of up to 60 whole days each. Each flow or volume that's entered is at most 1,000,000 ML, and each date is from 2000 to 2199.

### The schedule

**A schedule is workable** just when it breaks no limit, delivers the rest, and has every release a multiple of the release step, as 0 is. The step is a whole number from 1 to 1,000. It's 1 in every example, and in a save that has none.

**The page works out even schedules.** All that it shows and compares is for their rounded releases, so the wetland may get more than it needs.

- An even schedule shares the rest equally among its days. A day that can't take its part takes what the largest multiple of the step within the limits delivers, and the others share the remainder. Odd megaliters go to the first days with room.
- Each day releases the least multiple of the step that's enough for its part. What it delivers beyond its part isn't taken off another day's.
- If no schedule of that length is workable, the parts are simply equal. Only a day whose part would take a release of over 1,000,000 ML passes some of it on.
- A length with more days than the rest has megaliters is offered only if its last day releases something. A length that you choose is kept while it's offered, even if it breaks a limit.

**The recommended schedule** is the workable even one that releases least from the start that's entered. A tie goes to the shortest.

- Its badge says "Least water", and adds "for an even schedule" if there's a forecast or a step above 1. A workable schedule that uses more or less says by how much instead.
- If a step of 1 would recommend less water from this start, or only it would recommend anything, the answer says how much that would release. It does so whichever schedule is shown, or if none is.

**Find the best start** tries the present start and each forecast date, except any whose day 1 would leave before today. It sets the one whose recommended schedule releases least, and shows that schedule. Ties go to the shortest, and then the earliest. One Undo reverses it. If no start is workable, it says so and changes nothing.

**A typed schedule** keeps its releases, and is judged afresh whenever a figure, the start or the forecast changes. It's kept even while no release is needed. A typed release is never rounded, and nor is the copy that Add a day makes. After any other problems, the page names the first day that's off the step.

**The explanations** are for the first day with the largest release, in "Working upstream" and in the daily toll. The toll is the largest release that puts nothing in the wetland, and isn't rounded to the step. "Same water, spread thin" shares the recommended schedule's water over a longer time in whole steps, with the odd ones on the first days. Once it's tried, it keeps its releases as a typed schedule does.

### The dates and the file

- The headline gives the first date on which the dam releases anything, the first on which any of that reaches the inlet, and the last on which any water that counts enters the wetland. Those dates and the ones in "From the river itself" give the year, and the page's others don't.
- Only a workable schedule can be downloaded. The file has every day with its year, and like the table it ends with the flow that each release rides on.
- A row's note is the first of these that's true: "Over a limit"; "Date has passed", if it releases water before today; and "Too low", if the river at the inlet isn't above the threshold. Today is the device's date, which is read every minute and as a file is made.
- **A schedule that had to start before today is still workable,** since it may be under way. It gets a warning, in the answer and beside Download CSV, just when some row says "Date has passed".
- A forecast whose last date is before today still counts, and every kind of answer warns that it has ended.

### Entering figures

- A field takes effect at Enter or when it's left. If it's left with text that isn't valid, it gets its old value back, with a notice.
- A typed start is one step to undo, and nothing ever uses a date that its field only passed through. Going to another window doesn't count as leaving that field. A date from the calendar takes effect at once.
- One click or tap on a button takes a valid entry that's still being typed, and then does what the button says, even if the new answer moves it. It does nothing more if that entry disables or removes the button.
- **Download CSV never makes a file from an old figure in place of one that's being entered.** If the entry isn't valid, that press makes no file, even as a double click, and the page names the field until the next press.
- The page asks before an example or another schedule replaces what you typed, except in one case under Known limits.

**The forecast** is up to 90 lines for consecutive dates. Each has a date like 2030-03-11 or 11/3/2030, a tab or a comma, and the flow at the inlet with no release. A flow is a whole number, and may have thousands commas or quotes round it. If no space follows the date's comma, a flow with a comma needs the quotes, so `2030-03-11,800,950` is refused.

- It takes effect when its box is left, and is then shown in one standard form. An empty box means no forecast.
- Text that isn't valid stays in the box, and stops every download until it's mended. The old forecast stands, and the page names and quotes the first bad line. Blank lines are ignored, but count in a line's number.
- Refused text isn't saved. It goes at a reload, when an example is opened, or when Undo or Redo changes the forecast.

### Saving

The page keeps one river with one schedule, and every save that it wrote opens. A reload may lose Undo and a half-typed entry. With nothing saved, it opens on the first example, filling in six weeks or on the allowed date that's nearest to that. A save that can't be read, as when two stretches share an id, gives way to that example, with a notice.

## Known limits

- **The model is simple.** The pulse doesn't spread out, the wetland loses nothing as it fills, and nothing limits how fast the river rises or falls. A forecast flood before or after a schedule's days isn't checked against the limits.
- **"Least water" leaves no margin, and may not be the least of all.** An uneven schedule may use less, through rounding to a large step or by releasing only on a forecast's high days. A smaller step may use far less, or work where this one doesn't.
- **The page doesn't know what was really released.** A new forecast or figure works out past days afresh too, and "Workable" is then a verdict on releases that never left the dam. Type in the real ones, as the warning says.
- **A slip in a forecast can pass.** After a space or a tab, the page can't tell two flows from one, and reads `2030-03-11, 800,950` as 800,950 ML/day. A forecast for the wrong future year counts toward the need with no warning.
- A print has only the table's current page, so hand on the file.
- The page has been tried only in Chromium, and only with a date field that has the month first.

These three small faults are known and not fixed. Each input starts from the first example.

- A double click on Download CSV, with every field valid, makes the same file twice.
- A typed schedule that happens to equal "Same water, spread thin" is replaced without a question. Press Add a day five times, type 2545 on all ten days, and press Longer. Undo brings it back.
- Ctrl+Z after a paste can join two forecasts. Enter `2030-03-11, 800` and `2030-03-12, 900`, paste the spreadsheet rows 11/3/2030 with 1800 and 12/3/2030 with 1900 over them, and press Tab and then Ctrl+Z. The joined text is refused, and the page's own Undo mends it.

## What's proved

SPEC.md's three rules are proved for every schedule, whether it was worked out or typed in.

1. **Released water equals losses plus wetland inflow plus what passes downstream,** for each day and in total, and none of these is negative.
2. **Nothing enters the wetland unless the river is above the threshold.**
3. **A schedule that exceeds any stretch's limit is never judged workable,** and no file's text is made for it.

So are the following, for every river within the sizes above. The names in brackets are files in site/src.

- **The water** (river, passage, promises, delays). The losses, the inlet's share, the delays, the flow that each release rides on and the rest all follow the rules above. The pulse never grows, the wetland never drains the river to below its inlet, and no water is counted twice. On a forecast's date, rounding leaves out at most 1 ML.
- **The verdict** (plan, words). A schedule is judged workable just when the rule says so, and a typed one is judged on the releases that were typed. Each peak is the highest flow at its place on any of the schedule's days. The stretches that count as over their limits, and the number of problems, agree with the verdict.
- **Even schedules** (capacity, even, equal_parts, unrounded, scenario). Each shares out the rest and rounds to the step as the rules say, and a chosen length is kept while it's offered. A day delivers less than one step more than its part. With no forecast, the parts are always equal.
- **The recommendation** (planner, completeness). **If any schedule is workable from this start with this step, even or not, a workable one is recommended,** and no workable even one uses less. If any of some length is workable, so is the even one of that length. The tie rule is proved of the length that the chart marks "Least", and the recommended schedule is proved to have that length's totals, but not its number of days.
- **The comparisons** (standing, contrast). The choice of badge and its figure, the figure for a step of 1 and the daily toll follow the rules. "Same water, spread thin" releases as much as the recommended schedule, in multiples of the step.
- **The starts** (best_start, examples). The search finds the start that the rules call best, whenever there is one. On any date, the start for a page with nothing saved is the allowed one that's nearest to six weeks away.
- **The dates** (spans, outlook, forecast, sheet). The right days are picked for the headline, for "From the river itself" and for when the river alone meets the need. A forecast counts as ended, and a schedule as late, just when the rules say so.
- **The rows** (sheet, promises). There's one for each day, with that day's figures, dates and note. Those that a file is made from break no limit, are on the step, and with the river's own inflow meet the need.
- **The download** (schedule_table, app). One starts only after the entries have passed their check, and a file's text has been made for a workable schedule. This proof assumes Stet's experimental model of a page.
- **The save** (scenario, river). One is read just when it holds a scenario whose stretches have different ids, and adding or removing a stretch keeps them different.

The proofs say that an answer is right when there is one, and don't rule out the page stopping with an error instead. The ranges of what's typed or read from a save are checked at run time, as is any index or sum that the compiler couldn't prove safe.

## What's only tested

No claim says what the page draws, or that it works from the figures that were entered and from today's date. So the following are only tested, mostly by reading the page back and comparing it with figures that were worked out separately.

- Everything that's drawn or worded is only tested. That includes the headlines, badges, warnings, charts, table and moving picture.
- So are all the rules under "Entering figures", including reading the forecast's text, and that Download CSV's check finds every refused entry.
- So is what the buttons do, such as setting the best start, asking before they replace a schedule, and Undo.
- So are writing the rows as CSV, and that the download holds that text.
- So are reading the clock, that a save reads back, that one with no forecast or step opens, and that the examples and moving a stretch keep the ids different.

A claim may share a mistake with its code. So tests also compare the planner with trying every release, the best start with entering each start in turn, and the daily figures and the file with a slow model that runs the river a day at a time.

## Working on the code

    stet test       # runs the tests, many of which need Chromium
    stet prove      # proves the claims
    stet release    # writes the site to site/dist

The code is all in site/src. Before you change a date, read the top of elapsed.stet, which explains the two ways of counting days. Before you change a field or a button, read the top of press.stet. The page tests share helpers.tests. Keep the spec functions and the slow models apart from the code that they check, even where they look like copies of it.

| Part | Files |
|-|-|
| The rules, in reading order | river, passage, upstream, fill_date, forecast, outlook, elapsed, plan, sharing, capacity, even, planner, quick_search, scenario, standing, best_start |
| Figures for the views | timeline, spans, profile, contrast, sheet, words, examples |
| Proofs that span several files | completeness, equal_parts, unrounded, delays, promises |
| The state, and presses | state, press |
| The views | app, toolbar, inputs, start_field, forecast_box, stretch_list, answer, forecast_chart, player, scene, scenery, lesson, lengths, working, schedule_table |

The page uses Stet's look, data_table, sortable, undo, dialog, menus, tooltips and icons. It leaves out these parts:

- It has no data_table grid, since only one column can be edited, and plain fields show that at a glance.
- The forecast isn't in a code_view field, since Tab would indent there, and the box takes effect when it's left.
- It has no toasts, since Undo is always in the toolbar.
- It has no tabs, panes or zoomable, since it's read from top to bottom, and each drawing fits its width.
