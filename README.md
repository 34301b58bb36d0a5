# Water for the Wetland

A river calculator that works upstream from what a wetland needs to the dam release that will deliver it. It's a web page with no server, written in Stet. Stet's pages are experimental, and this one has been tried only in Chromium.

Enter the volume needed, the inlet's threshold and share, the existing flow, and each stretch's delay, losses and limit. The page gives a dated daily schedule, and **Play the release** shows the pulse shrinking on its way down. **Shorter** and **Longer** show what other lengths cost. You can also type over any day's release, and download a workable schedule as CSV. Your entries stay in your browser.

    stet run --watch    # serves the page, and needs Node 22.15 or later
    stet test           # a few of the tests need Chromium
    stet prove
    stet release        # writes the site to site/dist

## The model

The brief left these open, and a water manager should check that they suit her river.

- **The inlet takes its share of the flow above the threshold,** and not of the whole river.
- **The existing flow is steady,** and the same in every stretch. The release comes on top of it, and the losses come out of the release alone.
- **Only released water counts toward the need.** If the river is already over the inlet, the page says how soon it would fill the wetland by itself.
- Each day, a stretch soaks up a fixed seepage and then loses a percentage of the rest. Losses round up, and the wetland's inflow rounds down.
- A limit applies to the whole flow at the top of its stretch. A flow that equals the limit is allowed.
- Delays are whole days, and the pulse doesn't spread out. The wetland loses nothing as it fills, and nothing limits how fast the river rises or falls.
- "Workable" is about water. A schedule that would have had to start before today gets a separate warning.
- A release lasts up to 180 days, a river has up to 12 stretches of up to 60 days each, and each flow or volume that's entered is at most 1,000,000 ML.

## What's proved

The brief's three rules are claims on the type `Plan`, which every schedule on the page goes through, whether it was worked out or typed in.

1. **Released water equals losses plus wetland inflow plus what passes downstream,** in whole megaliters, for each day and in total. None of these is negative.
2. **Nothing enters the wetland unless the river is above the threshold.**
3. **A schedule that exceeds any stretch's limit is never judged workable,** and no file is made for it. One that keeps every limit and meets the need always is judged workable.

These are proved too.

- The pulse never grows on its way down, and the wetland never drains the river to below its inlet.
- A schedule that the page works out delivers exactly the volume needed. The release that's found for a day's part of it is the least that's enough.
- The recommended schedule uses the least water of the workable even ones, which share the need equally among their days. An uneven one can sometimes save a little through rounding.
- If any schedule of some length is workable, so is the even one of that length. So trying only those never leaves a wetland dry for no reason.
- The daily toll that the page quotes is the largest release that puts nothing in the wetland.

## What's only tested

Everything that's drawn or worded: the dates and travel delays, the scene and the charts, the sentences that name a broken limit, what's in the table and the file, the fields, saving and Undo. Page tests read these back and compare them with figures that were worked out separately. The planner is also compared with a slow model on generated rivers.

## The code

It's all in site/src.

| | |
|-|-|
| The rules, in reading order | river, passage, upstream, plan, planner, completeness, scenario |
| Figures for the views | timeline, profile, contrast, sheet, words, examples |
| The state | state |
| The views | app, toolbar, inputs, stretch_list, answer, player, scene, scenery, lesson, lengths, working, schedule_table |

The page uses Stet's look, data_table, sortable, undo, menus, tooltips and icons. It leaves out these parts:

- data_table's grid, since only one column can be edited, and plain fields show that at a glance.
- toasts, since Undo is always in the toolbar.
- tabs, panes and zoomable, since the page is read from top to bottom, and each drawing fits its width.
