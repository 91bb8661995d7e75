# Harvest Weights to Plots

A research combine records only a running list of weights and moistures. This page lays that list
onto a corn trial's field plan, helps you repair skips and double weighings, compares the varieties
within their blocks, and exports their yields. It has no server, so your data stays in your browser.

It's written in Stet, whose pages are experimental. It has only been tried in Chromium, and only
with invented trials.

## Using it

It opens on a sample that has three slips to practice on.

1. Choose **New trial**, paste the combine's list and the plan, and give the plots' size.
2. Set the **starting corner** and the **driving pattern**.
3. Follow the arrows. Red means grain in an alley or none in a plot, and hatching means held back.
   **To settle** lists the stretches that disagree, and offers a repair where the weights suggest one.
   If the plan has no alleys, only pins can confirm the order.
4. Choose a plot, by a click or the arrow keys. **Pin** it to a weighing that you know, **skip** it,
   **join** the next weighing to it, **drop** a repeat, or **leave it out** of the averages.
5. Under **Yields**, see which varieties are with the best, and export by variety or by plot. A plot
   that's used but may have the wrong grain has a **doubt**, which shows when you choose it, and under
   `Doubt` in the plots' export. **Yields** and the varieties' export count those plots under
   `Doubtful`. There you can also **fill in missing moistures**.

Changes can be undone until you reload. The browser keeps one trial, and **File** saves or opens others.
Before a new trial, a file or the sample replaces the open one, the page names it, and lets you save
it to a file, go on without saving, or cancel. It doesn't ask about the untouched sample, or a trial
that's just as it was when last saved to a file or opened from one, though a reload forgets those
files.

The form asks before a reload throws away what you've entered, and warns if another tab has changed
the trial's data meanwhile.

**The list** has a line for each weighing: the weight, and then the moisture. With headings, it can
have other columns, but not two that could each be the weight, or the moisture. `NA` keeps a
weighing's place, and a blank line doesn't. Moistures are percentages, read to two decimals, so write
`18.2` and not `0.182`.

**A note** is a line that begins with `# `. In the list, it's also a line whose only cell that isn't
blank begins with `# `, in any column, quoted or not. The list's notes show under **Driver's notes**. A
line that has anything else beside such a cell is a weighing.

**The plan** is a table headed `range`, `column` and `variety`, and if you like `plot`, `rep` and the
plots' sizes. Or it's a map with a variety in each cell, whose last line is range 1. Write `alley` or
`border` wherever else the combine weighed.

**Blocks** are given for every plot or for none. If only some plots have one, the plan is refused at
the first line without. If none has, as in a map, the whole trial is one block. A blank or `NA` is no
block, and an alley's or a border's isn't counted. The form says how many blocks it found, and
choosing a plot shows its own.

**In both,** tabs, commas, semicolons or spaces can part the cells. Spaces can't show which cell is
blank, so with them a line that gives a size or a block needs `NA` in its blanks. Between tabs or
semicolons, a number can have a decimal comma. One such as `1,050` is refused, unless semicolons or
another number show that its comma is decimal.

**Where spaces part the list,** a short line is refused if it reads as a weight of 1 or more, or as a
weight and a moisture, whether or not filling is on. Write `NA` in its blanks. A line is short if it
has fewer cells than the headings or, with no headings, than the longest line. So an empty alley's
short line is accepted, and so is a list of weights alone. **Empty under** doesn't change that 1.

A table begins at the first line that heads range, column and variety. The form says how many lines
above it were passed over, blank ones included. **Leave off a map's edge labels,** such as range and
column numbers, since they can't be told from varieties.

| Column | Its heading, in any case. Of several, the first in this list is used |
|-|-|
| Range | `range`, `row` |
| Column | `column`, `col`, `pass`, or `row` beside a `range` |
| Variety | `variety`, `hybrid`, `genotype`, `treatment`, `name`, `entry` |
| Plot | `plot`, `plot number` |
| Block | `rep`, `replicate`, `replication`, `block` |

**A heading with a unit,** such as `Row (ft)` or `Row (')`, gives none of these. A table that has no
other for its range, column or variety is refused. **A heading with `No`, `ID` or `#`** counts, but
gives way to the same heading without it, wherever that stands. So `Variety` comes before `Variety No`,
which comes before `Hybrid`. A heading that also has words in another script gives way too.

**A size's heading** is `length`, `width` or `area`, with no other words but `plot`, `harvest`,
`harvested` and a unit, as in `Harvest Length (ft)`. Any other, such as `Ear length`, `Row width`,
`Length (cm)` or `Area ID`, gives no size.

| The trial's units | A length or a width | An area |
|-|-|-|
| Pounds and feet | **feet** (`ft`, `foot`, `'`), inches (`in`, `inch`, `"`) | **square feet** (`sq ft`, `sqft`, `ft2`, `ft²`, `sf`, `ft`), acres (`ac`, `acre`) |
| Metric | **meters** (`m`, `meter`, `metres`) | **square meters** (`sq m`, `sqm`, `m2`, `m²`, `m`), hectares (`ha`, `hectare`) |

- With no unit, it's the one in bold. A size keeps twelve decimals.
- A unit of the other system is refused, and so are two columns for the same measure.
- A plot's area takes the place of its length and width. What the plan leaves out comes from the
  size entered in the form.
- Under a table, the form says where the sizes come from, and names each column that it doesn't use,
  even a size that no plot needs. Those don't stop you going on.

## The advice

**The advice under To settle is a guess,** so check it against the driver's notes.

- Where a weighing seems to be extra, and two in a row have grain with the same weight and moisture,
  however light, it offers to drop the second, and never to join them. **Two equal halves look like a
  repeat,** so join those by hand.
- A plot of the median area is expected to weigh the median of the weighings that have grain, and one
  of twice that area twice as much. A border is expected to weigh the median, whatever its size.
- It offers a join if two weighings come to no more than 1.5 times what's expected of their own plot.
  Of several, it takes the nearest. So with no real split in sight, it can offer to join a plot and a
  much smaller one after it.
- It takes a weighing for two plots if it has at least 0.8 of what's expected of both together, and 1.2
  of what's expected of the first. After a skip, a large plot's grain that has slid onto a small plot
  can still look like that.

## Filling in a missing moisture

A light plot may give too little grain for a moisture reading, and leaving it out flatters its variety.
While **Fill in missing moistures** is ticked under **Yields**, a plot that would be `No moisture`
takes the plain mean of its variety's other moistures, from any block. The tick is saved with the trial
and can be undone. It's off in a new trial, and in one that was saved before there was a box.

- **Only plots that are used, with a reading of their own, give a moisture,** doubtful ones included.
  One that's left out, held back or missing gives none, even if it has a reading, since a plot that
  isn't used must affect no figure. A filled moisture is never passed on.
- Each counts once, whatever it weighs, and a joined plot counts with its combined moisture, unrounded.
  The mean is rounded to two decimals, with a half going up, as may a mean that's within two
  trillionths of one. With none to take, the plot stays `No moisture`.
- A filled plot is `Used`, with the yield of its own weight and area at that moisture. It counts in
  full in every figure, including the LSD, its variety's moisture and the picture's, and can have a
  doubt.
- Only a plot that's used is filled. So one that you leave out has no moisture again, and nor has one
  that would get an `Impossible yield`, which is then its status.
- Choosing the plot shows its moisture and says that it's filled in, and **Yields** counts such plots.
  The plots' export gives that moisture, and always ends with `Moisture filled`, which is `yes` or
  blank. The list, and its readings under **Weighings**, stay as they were pasted.

Two things must always hold:
- Ticking the box never changes the moisture or the yield of a plot that has its own reading.
- With the box off, nothing is filled, and every figure comes from the readings alone.

## Comparing varieties

**Adjusted yields** come from fitting yield = variety + block by least squares to the plots that are
used, doubtful ones included. A variety's is its fitted yield, averaged equally over the blocks that
have a used plot. Ranks, their ties, the rows' order and `% of trial` go by it. The plain mean, its
standard error and the trial's mean take no account of blocks. Where the plan has several blocks,
**Yields** shows the adjusted yield beside the plain one. A star there marks those with the best.

Two varieties are linked if they have used plots in the same block, or through others that do. If any
two with yields aren't linked, there are no adjusted yields and none of the figures below, and the
plain means decide.

| Figure | What it is |
|-|-|
| Error mean square | The fit's squared residuals, over plots − varieties − blocks + 1 degrees of freedom |
| CV | Its square root, as a percentage of the trial's mean |
| A pair's margin | Student's two-sided t, times the standard error of their difference in the fit |
| LSD | The root mean square of all pairs' margins |
| With the best | It ranks 1, or trails one that does by no more than their own margin |

With no degrees of freedom, or only one variety with a yield, there's no CV, LSD or mark. **Yields**
says why a figure is missing. There you also choose the margins' level, 0.05 or 0.10, which is saved
with the trial and can be undone. A new trial starts at 0.05.

The varieties' export and its copy end with `Adjusted`, `With the best`, `LSD (0.05)` or `LSD (0.10)`,
and `CV (%)`. The last two repeat on every row, and what doesn't exist is blank. The plots' export has
`Block`, which is blank if the plan gives none.

Two things must always hold:
- Raising every used plot's yield in one block by the same amount changes no difference between
  adjusted yields, and no LSD.
- A plot that isn't used affects none of these figures.

## The rules that it keeps

These rules are proved for any plan, list, route and repairs, except where they say "only tested".
The proofs cover the calculations, unless one stops with an error. **What comes before and after is
only tested:** reading what you paste, what the controls do, using the open trial's own route,
repairs, settings, tick box and level, and all that's drawn.

A *stop* is a plot, an alley or a border. A *stretch* is the stops between two pins, and the start and
the end of the harvest count as pins. A plot is *used* if it has a yield.

### Laying the list on the field

- **No weighing is on two plots,** even in the preview of a stretch that's held back. A dropped
  weighing is on no plot, and a route visits each stop once.
- **A pinned plot never shifts,** whatever the route and the other repairs are, provided that the list
  has its weighing. A repair that contradicts a pin is refused. Editing the data has its own rules,
  below.
- **If a stretch's counts of stops and weighings disagree, every plot in it is held back,** apart from
  any that you skipped. A stretch is also held back if pins that are out of order cross it. Any
  other stretch is laid in order.
- **The advice never takes two weighings with the same weight and moisture for one plot's parts,** even
  if one is already joined to others. The repair that its button makes is only tested, and so is
  offering the drop.
- **A plot has a doubt just if it's used, and one of these applies.**
  - `Beside a held stretch`: it's pinned, and the stretch just before or after it is held back, even
    one with no plots in it.
  - `Alley has grain`: it isn't pinned, and an alley in its stretch has grain. A pinned alley is in
    no stretch.

### Yields and moistures

- **A plot's yield comes from its own weighings.** Its weight is their sum, and a lone weighing keeps
  its moisture. A plot with grain and a moisture gets what the yield formula gives for those, unless
  it's held back or left out. No other stop has a yield, unless its moisture is filled in. The
  formula, including that it divides by the plot's own area, is only tested. So is the moisture of
  joined weighings.
- **Filling changes only the plots that would be `No moisture`.** Every other stop keeps its moisture,
  yield and doubt, and no stop's weighings change. That every figure is as before with the box off is
  only tested.
- **A filled moisture is the mean of the readings of its variety's used plots,** rounded to two
  decimals. No unused plot or filled moisture enters it. The plot gets what the formula gives for its
  own weight at that moisture. With no reading to take, it stays `No moisture`.
- **Missing plots are left out of averages.** A variety's plain mean, and the trial's, is the mean of
  its used plots, and is never below the worst of them. With none used, there's no mean.
- **Each variety is reported once,** with its plain mean, its rank, and true counts of its plots that
  are used, held back, missing and doubtful. The trial's counts of plots used, held back, missing and
  filled are true too, as is its count of alleys that have grain and aren't held back.

### The comparison

**The statistics themselves are only tested,** against a textbook's regression and tables. Those are
the adjusted yields, which varieties are linked, the margins, the LSD, the CV, and when the last three
exist. What's proved is how they're used:

- **Ranks and the exported rows' order go by the adjusted yields.** If some varieties aren't linked,
  none has an adjusted yield, and the plain means decide. A variety with no yield comes last, and has
  no rank, adjusted yield or mark.
- **Where there are margins, a variety is with the best just if** it ranks 1, or trails one that does
  by no more than their own margin.
- **The comparison is given just the plots that are used,** doubtful ones included. Once the list is
  laid, no other stop affects an adjusted yield, a margin or the LSD. That none affects the CV is only
  tested.
- **Raising every used plot's yield in one block by the same amount changes no margin, and no LSD.**
  That it changes no difference between adjusted yields, by more than a millionth, is only tested.

### The exports

- **Each variety has one row,** with its own name, plain mean, adjusted yield, rank, mark and counts.
  Every row has the same LSD and CV, which are blank if there are no margins.
- **Each plot has one row,** with its own name, variety, place, block, weighings, yield, status and
  doubt. Its moisture is its own, or else is marked as filled.
- **A missing yield is blank,** and a plot that's held back or skipped has no weight or moisture.

The rest is only tested: the other columns, such as a plot's weight and area, the headings, how
weighings are numbered, how figures are rounded, the words for a status or a doubt, and the CSV itself.

### Editing and replacing a trial

- **After an edit of the data, a repair is kept only if its plot and its weighing read the same.**
  That alone doesn't show that they are the same, since plots and lines can read alike. The next two
  rules go further, and "Its other rules" gives the edits that can still pass a repair to another stop.
- **A pin, a join or a drop isn't kept if its line has moved in one of these ways.**
  - The only edit deleted or added lines in one place, at its line or above.
  - One line was deleted or added there, and the length was made up further down. If the list then
    differs in only one line, though, that's taken for a correction.
  - It moved along with the line above it, and that one reads like no other.
- **A repair outlasts the correction of one other line,** if the plan is unchanged but for its blocks
  and sizes. It also outlasts edits that are all below the next line that reads differently from its
  own, unless deleting or adding lines at or above its own could have given the same list.
- **A pasted list is refused if it has moisture readings, and all are below 1.** That other lists are
  accepted, and that 0 and `NA` are no reading, are only tested.
- **In a pasted list that's parted by spaces, no short line weighs 1 or more.** Splitting the text into
  lines and cells is only tested, and so are the refusal's words, and that other lists are accepted.
- **Opening another trial replaces unsaved work only if you let it go,** or after saving it to a file.
  Telling whether there's unsaved work, and what's in the file, are only tested. The page can't tell
  if the browser's download is cancelled. **Undo** can bring back an earlier trial, and doesn't ask.
- **A saved trial's repairs can't contradict each other,** which is checked as it's opened.

### Also only tested

- Which spellings are one variety or block, that each column of a plan is used or named as unused, and
  that a yield is the same in any accepted unit.
- The order of each route, and the rest of the advice and suggested repairs under **To settle**.
- The warnings that a stretch with no plots disagrees, that a pass is skipped, and that a saved repair
  names a plot or a weighing that isn't there.
- Which lines are notes, which heading gives each column, and that opening a trial that was saved
  earlier passes no repair to another plot or weighing.
- A variety's `% of trial`, standard error and moisture.
- Other edits of several lines, a map's cells moving over, saving and Undo.

The tests also follow random trials from their text to both exports, and compare them with figures
that are worked out separately.

## Its other rules, and their limits

- An alley in the plan is a stop with a weighing of its own. If your combine doesn't weigh there,
  leave the alleys out of the plan.
- A plot that weighs nothing (under 1 lb or kg, unless you change that) is missing, even if its crop
  really failed, which raises its variety's mean. So is one with no moisture reading, unless it's
  filled in, and a moisture of 0 is no reading.
- In a plan, `NA` is a variety's name like any other, and so are a map's edge labels. Only the
  headings under "Using it" give a size.
- Names that differ only in case, in the width of a space or in how an accent was typed are one
  variety, or one block.
- `N/A`, `#N/A`, `.` and `-` are no block, just as `NA` is. Blocks go by their one column, so a name
  that's used in two places is one block. If no plot has one, the form names that column as unused.
- An adjusted yield is an estimate for blocks that the variety may not be in, so it can be below 0.
  The fit's time grows with the cube of the varieties or the blocks, whichever are fewer. With 500 of
  each, **Yields** takes about half a second to open.
- Joined weighings add their weights, and each moisture counts by its weight.
- Yield is weight × (100 − moisture) ÷ (100 − standard moisture) ÷ area, in 56 lb bushels an acre or
  tonnes a hectare. Ranks go by the yields before they're rounded for show, and those within two
  millionths tie.
- A skip and a double can cancel out. That stretch is counted, with a warning if an alley has grain.
- A pinned plot is counted even beside a stretch that's held back. **Yields** warns of any such
  stretch, even one with no plots in it.
- A doubt changes no yield, mean, rank or status. A saved pin to a weighing that isn't there counts
  as no pin.
- A pass whose stops are all skipped is taken to have been driven. If taking it out of the plan would
  change the order of the other stops, even skipped ones, **Field** and **Yields** name its column or
  range, and say to take it out if the combine didn't drive it. That holds nothing back and adds no
  doubt, so the exports don't show it.
- If an edit of the data changes the plot or the weighing that a repair names, the form lists that
  repair, and saving removes it. Editing blocks removes none. Lines that read alike can't be told
  apart, so it also removes one that may have moved:
  - Unless just one line was corrected, unchanged lines have to lead down to the weighing from the
    top of the list. If the list keeps its length, they can start at a line whose reading is on no
    other. Where the lines after it read just like it, there have to be as many as before. If the
    next line has changed, it mustn't be one that follows a twin of the weighing in the other list.
  - If the plan's ranges or columns came or went, a cell with no plot number needs those up to its
    own to be unchanged.
  - An edit that leaves those signs intact keeps the repair, as when an alley and the plot after it
    are deleted, and the plot after the next alley is corrected too. A map that keeps its shape is
    compared cell by cell, even if a column left one side and another joined the other. So a few such
    edits can pass a repair to another alley, or to another plot that reads alike.
  - Rewriting a list's moistures from fractions changes its weighings, so the repairs that name them
    are listed and removed.
  - If the saved text was damaged and can't be read, every repair is listed and removed.
- Opening a trial that was saved earlier passes no repair to another plot or weighing. It's read by
  today's rules, apart from the cases below. If the form would refuse its plan or its list, it still
  opens with its repairs, under a warning. Sizes in the other system are converted. Of two columns
  for one size, it uses the one headed plainly (`Length`, or else `Plot length`), or neither. A size
  that can't be read is left out. If its blocks would be refused, it's one block. If the browser's
  copy can't be read at all, the sample opens, and says so.
- A table under a title that was saved as a map opens as that map, under the same warning, so that no
  repair passes to another plot. Laying it again from **Edit data** makes it a table.
- Likewise, a trial is still read the old way, under a warning, if it was saved when a quoted note or
  one in a later column counted as a weighing, or when `Row (ft)` or `Variety No` could be taken for
  `Row` or `Variety`. Laying it again reads it by today's rules. That's an edit, so the form lists and
  removes the repairs whose plots or weighings change, within the limits above.

## Other known limits

The reviews found most of these, and REVIEWS.md has their inputs. Don't count on a warning for any.

**The list**
- Any line that isn't a note is a weighing, so it can hide a skip. That includes a footer such as
  `Mean,25,15.5`, a remark with no `# `, and an unquoted note that's split at its own comma.
- An unbelievable reading gives no doubt. A moisture of 99.9, a weight of 9999 and a last line that's
  cut short to `25,1` are all used. So is a moisture under 1%, if any other is 1 or more.
- The form doesn't name the list's unused columns, or check its counter. A list numbered 3, 2, 1 is
  laid from the top.

**The plan**
- Where spaces part a table, a blank plot number can make a plot's size its variety. A name with a
  space can lose its end to a blank last column, so that `Amber 104` and `Amber 109` are one variety.
- Where spaces part a map, it can't have a gap. A short line's cells are put in the first columns.
- A blank line in a map isn't a range, so the ranges above it are numbered one lower.
- One stray tab or comma can turn a table into a map, whose plots are named for its lines.
- A heading's words in another script aren't read, even a unit. `Length (м)` and `穗 length` give the
  plot's length in the trial's own unit, and `Row (м)` can give the column if there's no plain `Row`.

**Repairs and doubts**
- The advice offers one join even if another fits about as well, and doesn't show the moistures that
  could tell them apart. Following it can put grain on the wrong plot, with no doubt.
- It can suggest pinning alleys in a way that can't be done. Nothing changes, and the page blames a pin
  that doesn't exist.
- A skip and a double that cancel with no alley between them can't be seen.
- Pinning an alley that has grain clears its neighbors' doubts. **Yields** still warns, but the exports
  show nothing.
- A filled plot doesn't share the doubt of the plots that gave its moisture.
- A joined plot takes a moisture even from a part that weighs nothing. `9,NA` joined to `0.2,3` is used
  at 3%, and isn't filled.

**Exports and saving**
- The exports put an apostrophe before a name that a spreadsheet would take for a date, a number or a
  formula, as in `'209-15` and `'01`. A statistics program won't match those to the plan's names.
- A `% of trial` can be written `-0`.
- A download that fails counts as saved, so the trial can be replaced with no question. A very long
  name, of about 240 letters or 85 Chinese characters, can make it fail, even for **Save and go on**.
- **Undo** takes away a new trial without asking, and a reload then loses what was pasted.
- After you discard a form that has a bad number in it, a notice can wrongly say that the page has
  changed and your text may not have been saved.

## The code

    stet run --watch    # serves the page, and needs Node 22.15 or later
    stet prove          # proves the claims
    stet test           # runs the tests, some of them in Chromium
    stet release        # writes the site to site/dist

site/src/rules has no vars or views. Begin there with alignment.stet, layout.stet, harvest.stet,
varieties.stet and comparison.stet. Longer proofs are in its folder proofs. site/src/session.stet has
the state, and site/src/views draws it.

The page uses Stet's look, data_table, zoomable, undo, uploads, icons, dialog, toasts, tabs, menus,
tooltips and shortcuts. It leaves out panes, since the side column has to move under the picture on a
phone, and combobox, since a pin takes a number from the driver's notes and not a choice from a list.
