# Water for the Wetland

A river calculator that works upstream from what a wetland needs to the dam release that will deliver it. It's a web page with no server, written in Stet. Stet's pages are experimental, and this one has been tried only in Chromium.

Enter the volume needed, the inlet's threshold and share, the existing flow, and each stretch's delay, losses and limit. The page gives a dated daily schedule, and **Play the release** shows the pulse shrinking on its way down. **Shorter** and **Longer** show what other lengths cost. Paste a forecast, and the schedule is planned around it, and **Find the best start** looks for the rise that saves most water. Enter a **Release step**, and the releases come in round figures that the gates can be set to. You can also type over any day's release, and download a workable schedule as CSV. Your entries stay in your browser, and the page asks before an example or another schedule replaces what you typed, with one exception that's under Known limits.

    stet run --watch    # serves the page, and needs Node 22.15 or later
    stet test           # a few of the tests need Chromium
    stet prove
    stet release        # writes the site to site/dist

## The rules

**One click or tap on a button takes a valid entry that's still being typed, and then does what the button says,** even if the new answer moves the button. It does nothing more if that entry disables the button or takes it away.

**The file** is the record to hand on, with every day and its year. A print needn't have every day, and has only the table's current page.

- **A press of Download CSV never makes a file from an old figure in place of one that's still being entered.** A valid entry goes into the file. If a field's text isn't valid, that press makes no file, and the page names the field until the next press. The second half of a double click makes no file either.
- A field that's left with such text, as by that press or by Tab, gets its old value back, with a notice. Once it shows a valid value, the next press works as usual. The forecast's box keeps its text instead, and stops every press until that's mended.
- **A schedule that had to start before today is still "Workable",** and can be downloaded, since it may be under way. It gets a warning, in the answer and beside Download CSV, just when some row of its file says "Date has passed".
- **The page doesn't know what was really released.** A new forecast or figure works the whole schedule out afresh, past days included, and "Workable" is then a verdict on releases that never left the dam. So the warning says to type in the real ones, which are then kept and judged.
- A row's note, in the table and the file, is the first of these that's true: "Over a limit"; "Date has passed", if it releases water before today; and "Too low", if the river at the inlet isn't above the threshold. Today is the device's date, which is read every minute and as a file is made.
- The table and the file end with the existing flow that each day's release rides on.
- The headline's dates and those of "From the river itself" give the year, and the page's other dates don't.

**A start that's typed** takes effect at Enter or when its field is left, and is one step to undo. One from the calendar takes effect at once.

- **The schedule, the save and a file never use a date that the field only passed through.** If what's typed is refused, the field, the schedule and the save stay as they were before it.
- Going to another window doesn't count as leaving the field, since the date may be half typed.

**The forecast** is up to 90 lines for consecutive dates, each a date, a tab or a comma, and the flow at the inlet with no release. Dates are like 2030-03-11 or 11/3/2030, from 2000 to 2199. A flow is a whole number up to 1,000,000, and may have thousands commas, or quotes round it as in a CSV file.

- **Where no space follows the date's comma, a flow with a comma needs quotes,** so `2030-03-11,800,950` is refused. After a space or a tab the page can't tell two flows from one, and reads `2030-03-11, 800,950` as 800,950 ML/day.
- It takes effect when the box is left, and is then shown in one standard form. An empty box means no forecast.
- If the text isn't valid, it stays, the old forecast stands, and the page names and quotes the first bad line. Blank lines are ignored, but count in a line's number.
- Refused text isn't saved. It goes at a reload, when an example is opened, or when Undo or Redo changes the forecast.
- **What the inlet would take by itself on the forecast's dates counts toward the need,** rounded down daily, whatever the start. Releases supply the rest. If there's no rest, no schedule is shown, and a typed one is kept for later.
- **A forecast whose last date is before today still counts,** and every kind of answer then warns that it has ended.
- A typed schedule keeps its releases, and is judged afresh when the forecast, the start or the step changes.
- The daily toll and "Working upstream" are for the first day with the largest release.

**The release step** is a whole number of ML/day from 1 to 1,000. It's 1 in every example, and in a save from before there were steps.

- **Every release in a workable schedule, and so in a file, is a multiple of the step.** 0 counts as one.
- So is every release that the page works out. All that's shown and compared is for those releases, so the wetland may get more than it needs.
- A typed release is never rounded, and nor is the copy that Add a day makes of it. After any other problems, the page names the first day that isn't a multiple. No row gets a note for that.
- "Same water, spread thin" shares out whole steps, and the odd ones go to the first days. Once it's tried, it keeps its releases as a typed schedule does.
- The daily toll is the part of a release that's wasted, and isn't rounded.

**An even schedule** shares the rest equally among its days. A day that can't take its part within the limits takes the most it can, and the others share the remainder. Odd megaliters go to the first days with room, and each day has the least multiple of the step that's enough for its part.

- The most that a day can take is what the largest multiple within the limits delivers. So rounding up never takes a day over a limit while some schedule of that length would work.
- What a day delivers beyond its part isn't taken off another day's.
- If no schedule of that length is workable, the parts are simply equal. Only a day whose part would take a release of over 1,000,000 ML passes some of it on, so that there's still a schedule to show.
- A length with more days than the rest has megaliters is offered only if its last day releases something.

**"Least water"** means the least among even schedules from the start that's entered, with no margin. A tie goes to the shortest.

- The badge says "for an even schedule" if there's a forecast or a step above 1. A workable schedule that uses more or less than the recommended one says by how much instead.
- **If a step of 1 would recommend less water from this start, or only it would recommend anything, the answer says how much it would release.** That's so whichever schedule is shown, or if none is.

**Find the best start** tries the present start and each forecast date, except any whose day 1 would leave before today. It sets the one whose recommended schedule releases least, and shows that schedule. Ties go to the shortest, and then the earliest. It asks before replacing a typed schedule, and one Undo reverses it. If none is workable, it says so and changes nothing.

**With nothing saved,** the page opens on the first example, filling in six weeks. If the device's clock puts that outside 2000 to 2199, it's the nearest date that's allowed.

**One river is kept,** with one schedule. A reload may lose Undo and a half-typed entry. Every save that the page wrote opens. One that can't be read, as when two stretches share an id, gives way to the first example, with a notice.

## Known limits

These three small faults are known and not fixed. Each input starts from the first example.

- A double click on Download CSV, with every field valid, makes the same file twice.
- A typed schedule that happens to equal "Same water, spread thin" is replaced without a question. Press Add a day five times, type 2545 on all ten days, and press Longer. Undo brings it back.
- Ctrl+Z after a paste can join two forecasts. Enter the lines `2030-03-11, 800` and `2030-03-12, 900`, paste the spreadsheet rows 11/3/2030 with 1800 and 12/3/2030 with 1900 over them, and press Tab and then Ctrl+Z. The joined text is refused, and the page's own Undo mends it.

## The model

- **The inlet takes its share of the flow above the threshold,** and not of the whole river.
- **A rise travels with the water.** Each day's release rides, in every stretch, on the flow that's forecast for the date when it reaches the inlet, or on Existing flow if that date has no forecast. The losses come out of the release alone.
- **Outside the forecast's dates, only released water counts toward the need.** If Existing flow is already over the inlet, the page says how soon that would fill the wetland by itself.
- Each day, a stretch soaks up a fixed seepage and then loses a percentage of the rest. Losses round up, and the wetland's inflow rounds down.
- A limit applies to the whole flow at the top of its stretch. A flow that equals the limit is allowed. Every day of a schedule is held to the limits, even one that releases nothing, but the days before and after it aren't.
- Delays are whole days, and the pulse doesn't spread out. The wetland loses nothing as it fills, and nothing limits how fast the river rises or falls.
- A release lasts up to 180 days, a river has up to 12 stretches of up to 60 days each, and each flow or volume that's entered is at most 1,000,000 ML.

## What's proved

SPEC.md's three rules are proved for every schedule, whether it was worked out or typed in. They're claims on the type `Plan`.

1. **Released water equals losses plus wetland inflow plus what passes downstream,** in whole megaliters, for each day and in total. None of these is negative.
2. **Nothing enters the wetland unless the river is above the threshold.**
3. **A schedule that exceeds any stretch's limit is never judged workable,** on the flows that it rides, and no file is made for it. One that keeps every limit, is in multiples of the step and, with the river's own inflow, meets the need always is judged workable.

The rules below are proved too, for every river within the caps above. All the proofs are about the figures. **Reading what's typed, and showing the answers and warnings, are only tested.**

Here "the rest" is the need less what the river itself supplies, and a gauge is a point at the dam or at the end of a stretch. The names in brackets are files in site/src.

**The water** (river, passage, contrast)

- The pulse never grows on its way down, and the wetland never drains the river to below its inlet.
- A release is credited with the inlet's share of its own water above the threshold, rounded down, and so never with any of the existing flow's.
- The daily toll is the largest release that puts nothing in the wetland.
- "Same water, spread thin" releases as much as the short schedule, over as long as the gentle one and on the same river. There is such a comparison whenever the recommended schedule lasts under 180 days, and the rest is more than 1 ML for each of its days.

**The forecast** (forecast, outlook, promises, delays)

- Each row rides on the flow that's forecast for the date when it reaches the inlet, and on Existing flow if there's none.
- Releases are asked for the need less what the inlet takes by itself on the forecast's dates, whatever the start. If that leaves nothing there's no schedule, and the date that's given is the first by which the river has met the need.
- **No water is counted twice.** On each date, the release's water and the river's own are together at most what the inlet takes of the whole flow. On a forecast's date they're all of that, less at most 1 ML of rounding.
- By the last day shown, the pool has all that the headline counts.
- A forecast counts as ended just when all its dates are before today.

**The step** (plan, promises, contrast, step_of_one)

- **Every release in a workable schedule, and in the rows that a file is made from, is a multiple of the step.** So is every release of an even schedule, workable or not, and of "Same water, spread thin".
- A typed schedule is judged with just the releases that were typed. The day that's picked as off the step is the first that is.
- **With a step of 1, the verdict and the even schedules follow the rules from before there were steps,** and deliver exactly the rest. That an old save opens with that step is only tested.

**The schedule** (upstream, sharing, planner, scenario, completeness, equal_parts)

Here a release or a schedule means one in multiples of the step. A smaller step may work where this one doesn't, or use far less water.

- A schedule that's worked out is even. Its parts add up to exactly the rest, and each day has the least release that's enough for its part, and delivers less than one step more than that part.
- In a workable even schedule, a day that could take more within the limits never has a smaller part than a later day, and is at most 1 ML behind an earlier one. These rules leave only one such schedule of each length.
- If no schedule of that length is workable, the parts are simply equal, provided that some release could deliver each.
- **With no forecast, the parts are always simply equal,** and a length is offered just when each day's part is at least 1 ML and some release could deliver it.
- **If any schedule of up to 180 days is workable from this start, even or not, a workable one is recommended.** If any would deliver the rest but for the limits, there's a schedule to show.
- If any schedule of some length is workable, so is the even one of that length.
- No workable even schedule uses less water than the recommended one. An uneven one may: through rounding, above all with a large step, or by releasing only on a forecast's high days.
- A tie goes to the shortest. That's proved of the length that the chart marks "Least". The recommended schedule is proved to have that length's totals, but not its number of days.
- A chosen length gets its even schedule, whether or not that breaks a limit. It gives way only if that length isn't offered.

**The comparisons** (standing)

- The badge that's picked for a schedule accounts for every megaliter between it and the recommended one, so two different totals are never both "least". It's plain "Least water" only with a step of 1 and no forecast.
- There's a figure for a step of 1 just when that would recommend less water from this start, or only it would recommend anything. The figure is what that schedule releases.

**The first start** (examples)

- On any date, there's a start to open on, and it's the allowed one that's nearest to six weeks away. Reading the clock, and drawing the page then, are only tested.

**The best start** (best_start)

- It's the present start or a forecast date, its day 1 doesn't leave before today, and a schedule is recommended from it. One is found whenever there's such a start.
- No other such start releases less. Ties go to the shortest, and then the earliest.
- That the button then sets it, asks first and can be undone is only tested.

**The limits** (plan, words)

- The peak at each gauge is the highest flow there on any of the schedule's days, and a stretch counts as over its limit just when some day takes it over.
- The day that's picked as the largest release is the first of those that tie.
- The verdict says that a limit is broken just when some stretch counts as over, and just when some day does.
- The list of problems has one for each stretch that's over its limit, one for a shortfall, and one if any release is off the step. So it's empty just when the schedule is workable.

**The dates** (delays, scenario, spans)

- Water leaves the dam as scheduled, and leaves each stretch after that stretch's delay, less its losses. The flow that it rides on goes with it.
- On each date the release is credited with what it adds to the inlet's take on that date, and so nothing unless the river there is above the threshold. If the river is already over the inlet, rounding may leave out 1 ML of that.
- The wetland has none of the release before the date that was entered, and all that it will get by the date when the last day's release passes the inlet.
- The dam opens on the first day that releases anything, the water reaches the inlet on the first day that any does, and the wetland has it all on the last day that any enters, from the release or the river itself. "From the river itself" has the first and last days on which the inlet takes any of the forecast's flow. Each gauge's first and last days are those on which the release raises the river there.
- While a workable schedule's days are passing, every stretch is within its limit at both ends. With no forecast, that holds on every date. A forecast flood before or after those days isn't checked.

**The table and the file** (sheet, schedule_table, app)

- There's one row for each day, in order, with that day's release, where it ends up, the flow at the inlet and the flow that it rides on. It has the dates on which that release leaves and arrives.
- Each row has the note that the rules above give it. A schedule counts as late just when it's workable and some row says "Date has passed".
- The rows that a file is made from break no limit, and with the river's own inflow add up to at least the need. Writing them out as CSV is only tested.
- A download starts only after the fields have passed their check, and a file's text has been made for a workable schedule. That the check finds every refused entry, and that the download holds that text, are only tested. This proof assumes Stet's experimental model of a page.

**The save** (scenario, river)

- A save is read just when its JSON holds a scenario in which no two stretches share an id. Adding or removing a stretch keeps the ids apart. That the examples and moving a stretch do so, and that what's saved reads back, are only tested.

### Where the proofs stop

No claim says what the page draws, or that it works from the river that was entered and from today's date. So it's proved that there's a recommended schedule whenever one works, and tested that "No schedule of up to 180 days fits this river" shows only when there's none.

The proofs say that an answer is right when there is one. They don't rule out the page stopping with an error instead. The ranges of what's typed in or read from a save are checked at run time, as is any index or sum that the compiler couldn't prove safe.

## What's only tested

- **Everything that's drawn or worded:** the headlines, badges and red marks, the scene and the charts, the table, the fields, the forecast's box, saving and Undo, and the warnings of a start that has passed and a forecast that has ended. Page tests read these back and compare them with figures that were worked out separately.
- **An entry that's cut off by Download CSV.** Every number and date is tried blank and out of range, with and without Enter. Two of them are also tried with a double click, a tap and a press by software.
- **A press that ends a valid entry.** Eight buttons are pressed in the middle of entries that move them, by mouse and by finger, and each has to do what it does after Enter.
- **A start that's typed a key at a time.** Refused and valid dates are typed and left in each of several ways, and the save is watched after every key. The calendar is tried too. All of this is in a field that has the month first.
- **A schedule that's under way.** Eight figures and a forecast are changed so that past days are rewritten, and each has to leave the warning in both places.
- **A clock that's wrong,** in years from before 1 to 12,000.
- **A typed schedule.** A release is typed on every page of the table, at every page size, and has to change its own day alone. Each kind of button that replaces a schedule has to ask first, for schedules of many lengths.
- **Reading the forecast's text.** Each kind of bad line is tried, and what the box shows for a generated forecast has to read back the same. No generated spreadsheet row with several flows may be read as one. Refused text has to stop a file, however Download CSV is pressed.
- **That a save from before forecasts or steps opens.**
- **The file's text.** Page tests read back every cell of an uneven schedule's file, and the length and four rows of a 180-day one. On generated rivers, a test does what the file says on a slow model of the river, and checks its volumes, its dates and which days have passed.
- **The moving picture between whole days.** On generated rivers, the pool never shrinks, and grows only while the pulse is drawn over the inlet.

In case a claim shares a mistake with its code, the planner is also compared with trying every release and dealing out one megaliter at a time, the best start with entering each start in turn, and the daily figures and the verdict with that slow model, which runs the river a day at a time (slow_river.tests). The planner, the best start and the file are each tried with a step of 1 and with larger ones.

## The code

It's all in site/src.

| | |
|-|-|
| The rules, in reading order | river, passage, upstream, forecast, outlook, plan, sharing, planner, scenario, standing, best_start |
| Figures for the views | timeline, spans, profile, contrast, sheet, words, examples |
| Proofs that span several files | completeness, equal_parts, step_of_one, delays, promises |
| The state | state, entry, press |
| The views | app, toolbar, inputs, start_field, forecast_box, stretch_list, answer, forecast_chart, player, scene, scenery, lesson, lengths, working, schedule_table |

The page uses Stet's look, data_table, sortable, undo, dialog, menus, tooltips and icons. It leaves out these parts:

- data_table's grid, since only one column can be edited, and plain fields show that at a glance.
- code_view's field, for the forecast, since Tab would indent in it, and the box takes effect when it's left.
- toasts, since Undo is always in the toolbar.
- tabs, panes and zoomable, since the page is read from top to bottom, and each drawing fits its width.
