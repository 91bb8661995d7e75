# Harvest Weights to Plots

A research combine records only a running list of weights and moistures. This page lays that list
onto a corn trial's field plan, helps you repair skips and double weighings, compares the varieties
within their blocks, and exports their yields. It has no server, so your data stays in your browser.

To start it, you need Stet and Node 22.15 or later. Run this in the project's folder, and then open
the address that it prints.

    stet run --watch

The page opens on a sample that has three slips to practice on.

## From a list to yields

This trial has four plots in two columns, with an alley across the middle.

1. Choose **New trial**, and paste this under **Field plan**.

   ```
   plot,range,column,variety,rep
   101,1,1,Amber,1
   ,2,1,alley,
   201,3,1,Loess,2
   202,3,2,Amber,2
   ,2,2,alley,
   102,1,2,Loess,1
   ```

2. Paste this under **Combine's list**. Each line has a weight in pounds, and then a moisture.

   ```
   24,18
   0,0
   13,20
   14,20.4
   25,18.5
   0.1,0
   27.5,19.5
   ```

3. Leave the plots at 17.5 by 5 feet and the standard moisture at 15.5%, and choose **Lay it on the
   field**. The arrows show the combine going up from the bottom left, and snaking back. For your own
   trial, set the **Starting corner**, **Driving** and **Pattern** to match your driver's.
4. There are seven weighings for six stops, so all four plots are held back. **To settle** says that
   #3 and #4 look like one plot, weighed in two parts. Choose **Join them**. Plot 201 now has 27 lb at
   20.21%, and yields 226.7 bushels an acre.
5. Open **Yields** to see the varieties, and to export them or their plots.

   | Variety | Rank | Adjusted (bu/ac) | With the best |
   |-|-|-|-|
   | Loess | 1 | 229.8 | yes |
   | Amber | 2 | 210.7 | yes |

   The CV is 3.1%, and the least significant difference (LSD) is 86.1. Amber trails by less than that,
   so both are with the best.

To make a repair of your own, choose a plot by a click or the arrow keys. You can **pin** it to a
weighing that you know, **skip** it, **join** the next weighing to it, **drop** a repeat, or **leave it
out** of the averages. Red means grain in an alley or none in a plot, and hatching means held back.

## What is proved, and what is only tested

A *stop* is a plot, an alley or a border. A *stretch* is the stops between two pins, and the start and
the end of the harvest count as pins. A plot is *used* if it has a yield.

The proofs hold for any plan, list, route and repairs, unless a calculation stops with an error.
**What comes before and after the calculations is only tested.** That includes reading your text, the
controls, using the trial's own settings and repairs, saving, Undo, and all that's drawn.

| Subject | This is proved | This is only tested |
|-|-|-|
| [The list](#the-list) | It's refused if all of its moistures are below 1, or if spaces part it and a short line weighs 1 or more. | Splitting it into cells and notes, and accepting other lists |
| [The plan](#the-plan) | Nothing about reading it is proved. | Its headings, spellings, blocks and sizes |
| [Laying the list](#laying-the-list-on-the-field) | Each stop is visited once, and no weighing is on two plots. A pinned plot never shifts. A stretch is laid in order, or held back if it disagrees. Repairs never contradict each other. | Each route's order, and the warnings |
| [Doubts](#doubts) | A used plot has a doubt just if it has cause for one. | Their wording |
| [Advice](#the-advice) | It never takes two identical weighings for one plot's parts. | The rest of it, and the repairs that its buttons make |
| [Yields](#yields) | A plot's yield comes from its own weighings. Missing plots are left out of averages, and never count as zero. Each variety is reported once, with true counts. | The formula, its area and units, a joined plot's moisture, and a variety's `% of trial`, standard error and moisture |
| [Filling](#filling-in-a-missing-moisture) | Only a plot with `No moisture` changes, and it takes its variety's mean. | That the box fills nothing while it's off |
| [Comparing](#comparing-varieties) | Ranks and marks follow the adjusted yields and the margins. No unused plot affects those, and raising a whole block moves no margin or LSD. | The statistics themselves, that no unused plot affects the CV, and that raising a block moves no difference |
| [Exports](#the-exports) | Each plot and each variety has one row, with its own figures under their headings. A missing yield is blank. | A plot's weight and area, a variety's `% of trial`, standard error and moisture, the rounding, the wording, and the CSV itself |
| [Editing](#editing-the-data) | A repair is kept only if its plot and weighing read the same, and its line hasn't moved in the ways listed. It outlasts another line's correction. | Other edits of several lines, and a map's cells moving over |
| [Replacing](#saving-and-replacing-a-trial) | Unsaved work is replaced only after you save it or let it go. | Telling what's unsaved, the file's contents, and [earlier trials](#earlier-trials) |

The tests also follow random trials from their text to both exports, and compare them with figures
that are worked out separately. The statistics are tested against a textbook's regression and tables.

## The rules in detail

### Both pastes

- Tabs, commas, semicolons or spaces can part the cells. Spaces can't show which cell is blank, so
  with them a plan's line that gives a size or a block needs `NA` in its blanks.
- Between tabs or semicolons, a number can have a decimal comma. One such as `1,050` is refused, unless
  semicolons or another number show that its comma is decimal.
- A line that begins with `# ` is a note, whatever else it has.

### The list

- Each line is a weighing, with its weight and then its moisture. With headings, the list can have
  other columns, but not two that could each be the weight, or the moisture. It's refused if the
  weight's heading names the other system's unit.
- `NA` keeps a weighing's place, and a blank line doesn't.
- Moistures are percentages, read to two decimals, and 0 or `NA` is no reading. Write `18.2` and not
  `0.182`, since a list is refused if it has readings and all are below 1.
- In the list, though not in the plan, a line is also a note if its only cell that isn't blank begins
  with `# `, in any column, quoted or not. So `,,# lodged` and `# lodged,20,15.5` are notes, but
  `"# lodged",20,15.5` is a weighing. The list's notes show under **Driver's notes**.
- Where spaces part the list, a line is short if it has fewer cells than the headings or, with no
  headings, than the longest line. A short line is refused if it reads as a weight of 1 or more, or as
  a weight and a moisture, so write `NA` in its blanks. Neither filling nor **Empty under** changes
  that. An empty alley's short line is accepted, and so is a list of weights alone.

### The plan

The plan is a table with a line for each stop, or a map with a variety in each cell, whose last line
is range 1. Write `alley` or `border` wherever else the combine weighed. Each has a weighing of its
own, so leave the alleys out if your combine doesn't weigh there.

A table begins at the first line that heads range, column and variety. Its other columns are optional.
The form says how many lines above it were passed over, blank ones included, how many blocks it found,
and where the sizes come from. It also names each column that it doesn't use, even a size that no plot
needs or a block that no plot has. None of that stops you going on.

| Column | Its heading, in any case. Of several, the first in this list is used |
|-|-|
| Range | `range`, `row` |
| Column | `column`, `col`, `pass`, or `row` beside a `range` |
| Variety | `variety`, `hybrid`, `genotype`, `treatment`, `name`, `entry` |
| Plot | `plot`, `plot number` |
| Block | `rep`, `replicate`, `replication`, `block` |

- A heading with a unit, such as `Row (ft)` or `Row (')`, gives none of these. A table that has no
  other for its range, column or variety is refused.
- A heading with `No`, `ID`, `#` or words in another script counts, but gives way to the same heading
  without them, wherever that stands. So `Variety` comes before `Variety No`, which comes before
  `Hybrid`.
- Names that differ only in case, in the width of a space or in how an accent was typed are one
  variety, or one block.
- Blocks are given for every plot or for none, and otherwise the plan is refused at the first line
  without one. With none, as in a map, the whole trial is one block. A blank, `NA`, `N/A`, `#N/A`, `.`
  or `-` is no block, and an alley's or a border's isn't counted. Choosing a plot shows its block.

**A size's heading** is `length`, `width` or `area`, with no other words but `plot`, `harvest`,
`harvested` and a unit, as in `Harvest Length (ft)`. Any other, such as `Ear length`, `Row width`,
`Length (cm)` or `Area ID`, gives no size.

| The trial's units | A length or a width | An area |
|-|-|-|
| Pounds and feet | **feet** (`ft`, `foot`, `'`), inches (`in`, `inch`, `"`) | **square feet** (`sq ft`, `sqft`, `ft2`, `ft²`, `sf`, `ft`), acres (`ac`, `acre`) |
| Metric | **meters** (`m`, `meter`, `metres`) | **square meters** (`sq m`, `sqm`, `m2`, `m²`, `m`), hectares (`ha`, `hectare`) |

- With no unit, it's the one in bold. A size keeps twelve decimals, and gives the same yield in any
  unit.
- A unit of the other system is refused, and so are two columns for the same measure.
- A plot's area takes the place of its length and width. What the plan leaves out comes from the size
  entered in the form.

### Laying the list on the field

- Even the preview of a stretch that's held back puts no weighing on two plots, and a dropped weighing
  is on none.
- A pin holds whatever the route and the other repairs are. A repair that contradicts a pin or another
  repair is refused, and a saved trial's repairs are checked for that as it's opened.
- A stretch disagrees if its counts of stops and weighings differ, or if pins that are out of order
  cross it. Every plot in it is then held back, apart from any that you skipped. The pinned plots
  beside it still count. **Yields** warns of such a stretch, even one with no plots in it.
- A saved repair that names a plot or a weighing that isn't there brings a warning, and such a pin
  counts as no pin.
- A pass whose stops are all skipped is taken to have been driven. If taking it out of the plan would
  change the order of the other stops, even skipped ones, **Field** and **Yields** name its column or
  range, and say to take it out if the combine didn't drive it.

### Doubts

A doubt says that a used plot may have the wrong grain. It changes no yield, mean, rank or status, so
a doubtful plot counts as used in every rule here. There are two causes.

- `Beside a held stretch` means that the plot is pinned, and the stretch just before or after it is
  held back, even one with no plots in it.
- `Alley has grain` means that the plot isn't pinned, and an alley in its stretch has grain, as when a
  skip and a double cancel out. A pinned alley is in no stretch.

Choosing a plot shows its doubt. **Yields** counts such plots under `Doubtful`, and warns of alleys
that have grain and aren't held back.

### The advice

**To settle** lists the stretches that disagree, and offers a repair where the weights suggest one.
That's a guess, so check it against the driver's notes.

- Where a weighing seems to be extra, and two in a row have grain with the same weight and moisture,
  however light, it offers to drop the second. It never offers to join them, even if one is already
  joined to others.
- A plot of the median area is expected to weigh the median of the weighings that have grain, and one
  of twice that area twice as much. A border is expected to weigh the median, whatever its size.
- It offers a join if two weighings come to no more than 1.5 times what's expected of their own plot.
  Of several, it takes the nearest.
- It takes a weighing for two plots if it has at least 0.8 of what's expected of both together, and 1.2
  of what's expected of the first.

### Yields

- A plot's weight is the sum of its weighings. A lone weighing keeps its moisture, and in a join each
  moisture counts by its weight.
- Yield is weight × (100 − moisture) ÷ (100 − standard moisture) ÷ the plot's own area, in 56 lb
  bushels an acre or tonnes a hectare.
- Only a plot with grain and a moisture has a yield, and not if it's held back or left out. It has no
  grain if it weighs under 1 lb or kg, which **Empty under** can change.
- A variety's plain mean, and the trial's, is the mean of its used plots, and is never below the worst
  of them. With none used, there's no mean. Neither these nor the standard error allow for blocks.
- **Yields** counts each variety's plots that are used, held back, missing and doubtful, and the
  trial's that are used, held back, missing and filled.

### Filling in a missing moisture

A light plot may give too little grain for a moisture reading, and leaving it out flatters its variety.
While **Fill in missing moistures** is ticked under **Yields**, a plot that would be `No moisture`
takes the plain mean of its variety's other moistures, from any block. Every other stop keeps its
moisture, yield and doubt. With the box off, every figure comes from the readings alone.

- Only a used plot with a reading of its own gives a moisture, so a filled one is never passed on. With
  none to take, the plot stays `No moisture`.
- Each counts once, whatever it weighs, and a joined plot counts with its combined moisture, unrounded.
  The mean is rounded to two decimals, with a half going up, as may a mean that's within two
  trillionths of one.
- A filled plot is `Used`, with the yield of its own weight and area at that moisture. It counts in
  full in every figure, including the LSD, its variety's moisture and the picture's, and can have a
  doubt. A plot isn't filled if you leave it out, or if it would get an `Impossible yield`, which is
  then its status.
- Choosing the plot shows its moisture, and says that it's filled in. The list, and its readings under
  **Weighings**, stay as they were pasted.

### Comparing varieties

**Adjusted yields** come from fitting yield = variety + block by least squares to the used plots. A
variety's is its fitted yield, averaged equally over the blocks that have a used plot. Where the plan
has several blocks, **Yields** shows it beside the plain mean.

Ranks, the rows' order and `% of trial` go by the adjusted yields before they're rounded for show, and
those within two millionths tie. A variety with no yield comes last, and has no rank, adjusted yield or
mark.

| Figure | What it is |
|-|-|
| Error mean square | The fit's squared residuals, over plots − varieties − blocks + 1 degrees of freedom |
| CV | Its square root, as a percentage of the trial's mean |
| A pair's margin | Student's two-sided t at the level that you choose, 0.05 or 0.10, times the standard error of their difference in the fit |
| LSD | The root mean square of all pairs' margins |
| With the best | It ranks 1, or trails one that does by no more than their own margin. A star marks it |

- Two varieties are linked if they have used plots in the same block, or through others that do. If
  any two with yields aren't linked, there are no adjusted yields and none of these figures, and the
  plain means decide.
- With no degrees of freedom, or only one variety with a yield, there's no CV, LSD or mark. **Yields**
  says why a figure is missing.
- Once the list is laid, a plot that isn't used affects none of these figures.
- Raising every used plot's yield in one block by the same amount changes no margin or LSD, and no
  difference between adjusted yields by more than a millionth.

### The exports

- A variety's row has its name, rank, plain mean and counts, and ends with `Adjusted`, `With the best`,
  `LSD (0.05)` or `LSD (0.10)`, and `CV (%)`. The last two are the same on every row. **Copy varieties**
  gives the same cells.
- A plot's row has its name, variety, place, weighings, readings, area, yield and status. It ends with
  `Doubt`, `Block` and `Moisture filled`, which is `yes` unless the moisture is its own.
- Whatever doesn't exist is blank, as are the weight and the moisture of a plot that's held back or
  skipped.

### Editing the data

If an edit changes the plot or the weighing that a repair names, the form lists that repair, and
saving removes it. Rewriting a list's moistures from fractions is such a change, and editing blocks or
sizes isn't. If the saved text was damaged and can't be read, every repair is removed in this way.

Plots and lines can read alike, so a repair is also removed if it may have moved. Unless just one line
was corrected, a pin, a join or a drop is kept only if all of these hold.

- Unchanged lines lead down to its weighing from the top of the list. If the list keeps its length,
  they can start at a line whose reading is on no other.
- Where the lines after it read just like it, there are as many as before.
- If the next line has changed, it isn't one that follows a twin of the weighing in the other list.

If the plan's ranges or columns came or went, a cell with no plot number also needs those up to its own
to be unchanged. It's proved that these checks have two results.

- A repair is removed if its line moved because the only edit deleted or added lines in one place, at
  its line or above. So it is if one line was deleted or added there and the length was made up further
  down, unless the list then differs in only one line. And so it is if its line moved along with the
  line above, and that one reads like no other.
- If the plan is unchanged but for its blocks and sizes, a repair outlasts the correction of one other
  line. It also outlasts edits that are all below the next line that reads differently from its own,
  unless deleting or adding lines at or above its own could have given the same list.

The form asks before a reload throws away what you've entered, and warns if another tab has changed the
trial's data meanwhile.

### Saving and replacing a trial

- The browser keeps one trial, and **File** saves or opens others. If the browser's copy can't be read
  at all, the sample opens, and says so.
- Changes can be undone until you reload. That includes the level and the tick for filling, which are
  saved with the trial. A new trial starts at 0.05, with the box off.
- Before a new trial, a file or the sample replaces the open one, the page names it, and lets you save
  it to a file, go on without saving, or cancel. It doesn't ask about the untouched sample, or a trial
  that's just as it was when last saved to a file or opened from one, though a reload forgets those
  files.

### Earlier trials

A trial that an earlier version of the page saved opens with its repairs on the same plots and
weighings. If it's from before filling, the box is off. It's read by today's rules, apart from these
two cases, which bring a warning.

- **The form would now refuse its plan or its list.** Sizes in the other system are converted, but
  weights are taken to be in the trial's own unit. Of two columns for one size, it uses the one headed
  plainly (`Length`, or else `Plot length`), or neither. A size that can't be read is left out. If its
  blocks would be refused, it's one block.
- **Today's rules would read it another way,** so it's read as it was when it was saved. A table under
  a title stays a map, a note that's quoted or in a later column stays a weighing, and `Row (ft)` or
  `Variety No` is still taken for `Row` or `Variety`. Laying it again from **Edit data** reads it by
  today's rules, and is an edit like any other.

## Known limits

Stet's pages are experimental. This one has only been tried in Chromium, and only with invented trials.
Don't count on a warning for any of these limits.

**The list**
- Any line that isn't a note is a weighing, so it can hide a skip. That includes a footer such as
  `Mean,25,15.5`, a remark with no `# `, and an unquoted note that's split at its own comma.
- An unbelievable reading gives no doubt. A moisture of 99.9, a weight of 9999 and a last line that's
  cut short to `25,1` are all used. So is a moisture under 1%, if any other is 1 or more.
- The form doesn't name the list's unused columns, or check its counter. A list numbered 3, 2, 1 is
  laid from the top.

**The plan**
- `NA` is a variety's name like any other. So are a map's edge labels, such as range and column
  numbers, so leave them off.
- Blocks go by their one column, so a name that's used in two places is one block.
- Where spaces part a table, a blank plot number can make a plot's size its variety. A name with a
  space can lose its end to a blank last column, so that `Amber 104` and `Amber 109` are one variety.
- Where spaces part a map, it can't have a gap. A short line's cells are put in the first columns.
- A blank line in a map isn't a range, so the ranges above it are numbered one lower.
- One stray tab or comma can turn a table into a map, whose plots are named for its lines.
- A heading's words in another script aren't read, even a unit. `Length (м)` and `穗 length` give the
  plot's length in the trial's own unit, and `Row (м)` can give the column if there's no plain `Row`.

**The advice**
- Two equal halves look like a repeat, so join those by hand.
- A join is judged against its own plot alone. So with no real split in sight, the advice can offer to
  join a plot and a much smaller one after it.
- After a skip, a large plot's grain that has slid onto a small plot can look like that of two plots.
- It offers one join even if another fits about as well, and doesn't show the moistures that could tell
  them apart. Following it can put grain on the wrong plot, with no doubt.
- It can suggest pinning alleys in a way that can't be done. Nothing changes, and the page blames a pin
  that doesn't exist.

**Repairs and doubts**
- If the plan has no alleys, only pins can confirm the order. A skip and a double that cancel with no
  alley between them can't be seen.
- Pinning an alley that has grain clears its neighbors' doubts, and a skipped pass adds none and holds
  nothing back. **Yields** warns of both, but the exports show neither.
- A few edits can pass a repair to another alley, or to another plot that reads alike. One is to delete
  an alley and the plot after it, and also correct the plot after the next alley. And a map that keeps
  its shape is compared cell by cell, even if a column left one side and another joined the other.

**Yields**
- A plot that weighs nothing is missing even if its crop really failed, which raises its variety's mean.
- A joined plot takes a moisture even from a part that weighs nothing. `9,NA` joined to `0.2,3` is used
  at 3%, and isn't filled.
- A filled plot doesn't share the doubt of the plots that gave its moisture.
- An adjusted yield is an estimate for blocks that the variety may not be in, so it can be below 0.
- The fit's time grows with the cube of the varieties or the blocks, whichever are fewer. With 500 of
  each, **Yields** takes about half a second to open.

**Exports and saving**
- The exports put an apostrophe before a name that a spreadsheet would take for a date, a number or a
  formula, as in `'209-15` and `'01`. A statistics program won't match those to the plan's names.
- A `% of trial` can be written `-0`.
- A download that fails or is cancelled counts as saved, so the trial can be replaced with no question.
  A very long name, of about 240 letters or 85 Chinese characters, can make it fail, even for **Save
  and go on**.
- **Undo** brings back the trial before without asking, and a reload then loses the newer one.
- After you discard a form that has a bad number in it, a notice can wrongly say that the page has
  changed and your text may not have been saved.

## The code

    stet prove      # proves the claims
    stet test       # runs the tests, some of them in Chromium
    stet release    # writes the site to site/dist

site/src/session.stet has the state, and site/src/views draws it. site/src/rules has no vars or views,
and keeps its longer proofs in its folder proofs. A trial goes through its files in this order.

| Step | Files |
|-|-|
| Splitting a paste into cells | sheet.stet |
| Reading it by today's rules | log.stet, and plan_text.stet with the other plan_ files |
| Reading a saved trial, with every rule that's kept for old files | earlier_trials.stet |
| Laying the list on the field | route.stet, alignment.stet, layout.stet |
| Working out the yields | harvest.stet, varieties.stet, comparison.stet |
| Showing and exporting them | report.stet, exports.stet |

The code uses the page's words, except that the combine's list is the `log`, since a List is one of
Stet's own types. A `Load` is one stop's weighings, taken together.

The tests share fixtures.tests and pages.tests, and write a paste on one line, with ` / ` between its
lines. earlier_files.tests has the text that each version of the page saved.

The page uses Stet's look, data_table, zoomable, undo, uploads, icons, dialog, toasts, tabs, menus,
tooltips and shortcuts. It leaves out panes, since the side column has to move under the picture on a
phone, and combobox, since a pin takes a number from the driver's notes and not a choice from a list.
