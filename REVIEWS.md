# Reviews

## 2027-01-08, at e8a4b08

Three bugs, none of them in filling moistures or in a proved rule. The examples use the form's first
settings, where a pound at 15.5% is 8.89 bu/ac, and ` / ` parts their lines.

### What was tried

- 1,481 drawn trials, against a separate model in exact fractions. They had every route, fields with
  gaps, every repair, blocks, both units and levels, and 1,319 filled plots. Both exports agreed on
  weighings, statuses, doubts, plots' moistures, yields, ranks, marks, the LSD and the CV, except that
  one `% of trial` was written `-0`.
- 6,000 drawn harvests with one or two slips, following every suggestion under **To settle**.
- On the page: odd headings, notes, quotes and separators, sizes typed in a German browser, a tick that
  links the blocks, Ctrl+Z in the form, two tabs, full storage, a trial's file cut short or opened
  twice, and replacing a trial and getting it back.
- 6,000 plots, 1,999 varieties, 300 blocks and 300 pins. Opening, ticking, exporting and editing took
  15 seconds in all, in Chromium.

### Bugs, worst first

1. **A note that a spreadsheet has put in quotes is counted as a weighing.** A CSV quotes any note
   that has a comma.
   - Input: the plan `A,B,C,D`, and the list `time,weight,moisture / 9:01,20,15.5 /
     "# D not cut, too wet",, / 9:02,25,15.5 / 9:03,30,15.5`.
   - Right: `# ` begins a note, so there are three weighings for four plots, and all are held back.
     That's what happens when the note has no comma and no quotes.
   - Seen: "4 weighings", "The counts agree", and no driver's note. B is `No weight`, C has B's grain,
     and D, which wasn't cut, ranks 1 with C's 266.7. Neither Yields nor the exports give a warning or
     a doubt.
2. **A heading that README.md doesn't list is used in place of one that it does.**
   - Input: the plan `Range,Row (ft),Row,Variety / 1,35,1,A / 1,30,2,B`, where `Row (ft)` is the feet
     of row harvested, and the list `20 15.5 / 30 15.5`.
   - Right: by README.md's table, `Row` beside a `Range` gives the column. So A has 177.8, and B 266.7.
   - Seen: the plots are put in the order of their feet, so A has 266.7 and B 177.8, both used. The
     only sign is the form's `Not used: “Row”.` In the same way, `Range,Column,Variety No,Variety /
     1,1,1,Amber / 1,2,2,Loess` exports varieties named `1` and `2`.
3. **A suggested repair can't be made, and blames a pin that doesn't exist.**
   - Input: a map of seven lines, `A,A,A` and `alley,alley,alley` by turns. The weights are 22, 0, 0,
     0, 29, 23, 0, 26, 0, 25, 0, 27, 26, 0, 22, 0, 28, 0 and 27, each at 15.5% if it has grain. So
     R3C1 and R5C1 were skipped. Press **Pin the alleys round it**.
   - Right: it makes the pins, or isn't offered.
   - Seen: nothing changes, and the page says "Alley R4C1 is pinned to #4. Remove that first.", beside
     "Pins and repairs (0)". Three of the 6,000 drawn harvests met such a refusal.

### For the owner to decide

Each of these was seen, and could hurt, but may be what you want.

- **Should a suggestion be offered when another fits about as well?** The plan is
  `A,B,alley,C,D,alley,E,F`, and C and D were each weighed in two parts: `24,18 / 23,19 / 0,0 /
  19,22.4 / 9,22.4 / 14,16.7 / 9,16.7 / 0,0 / 25,17 / 22,20`. Pressing **Join them** twice gives C 19 lb
  and D 32, for 28 and 23, with no doubt. The advice doesn't show the moistures, which tell them apart.
  Following the advice left wrong grain with no doubt in 21 of the 6,000 harvests.
- **Should a filled plot share the doubt of the plots that gave its moisture?** With the plan
  `A,alley,B,A`, the list `10,30 / 5,18 / 9,18 / 8,NA` and B pinned to #3, the last plot takes 30.00
  from a doubtful plot alone, and has no doubt itself.
- **Should a plot that you left out give its moisture?** The ticket says "its variety's other plots".
  With `A,A`, `10,22 / 9,NA` and the first left out, the second stays `No moisture`.
- **Should a reading from under the least weight count?** `9,NA` joined to `0.2,3` is used at 3.00%,
  and isn't filled, though its variety's other plots read 22. That adds 24% to its yield.
- **Should a moisture under 1% be used?** One reading of 1 or more lets a list of fractions in.
  `20,0.18 / 22,0.19 / 24,1.2` is accepted, and its first plot is used at 0.18%.
- **Should a plan that's parted by spaces be refused if a name may be split?** With a blank last
  column, `range column variety notes / 1 1 Amber 104 / 1 2 Amber 109` becomes one variety, `Amber`.
  The form only says that `notes` isn't used. Under `rep`, it says that there are two blocks.
- **Should the exports change names?** The hybrid `209-15` is written `'209-15`, and the block `01` as
  `'01`. That protects them in a spreadsheet, but a statistics program won't match them to the plan's.
  README.md doesn't say so.
- **Should Undo ask before it takes away a new trial?** New trial, Undo and a reload lose what was
  pasted, with no question.

README.md names these limits, and they work as it says:

- **An edit can pass a repair to another plot,** and not only to an alley. Leave out the first plot of
  the map `A,A,B`, and change the map to `A,B,C`. The other A is then left out, with no warning.
- **A skip and a double cancel with no warning** if no alley lies between them. With `A,B,C,alley,D`
  and the weights 20, 20, 30, 0 and 25, where A was repeated and C skipped, B has A's grain and C B's.
- **A crop that failed raises its variety's mean.** A with 30 and 0.4 lb ranks above B with 25 and 25.
- **The exports don't show the warning of a skipped pass,** so its neighbors' yields look sure.
- **`NA` in a plan is a variety,** and enters the trial's mean.

## 2027-01-08, second review, at feb993c

Four more bugs, none of them in a proved rule. The code is as it was for the review above, so that
one's bugs still stand. The examples are written in the same way, and all were seen in the released
page, in Chromium.

### What was tried

- About 50 odd pastes: blank cells between spaces, with filling on and off, footers, a last line cut
  short, headings in other scripts, negative ranges, names such as `__proto__` and `=1+1`, and the
  plots' export pasted back as both the list and the plan.
- The advice on poor plots, and on plots of unequal size.
- About 14,000 random presses over 90 drawn trials, with Undo and Redo from one trial to another.
  Nothing stopped with an error, and 30 reloads each brought back the same field.
- Sorting both tables, repeated Escape in the form, a double click on **Pin**, Ctrl+Z under the
  question about saving, odd names for a trial, and a download that the browser refuses.
- 6,000 plots with 1,500 joins. Opening took 2 seconds, and a repair or a key in the form under 2.

### Bugs, worst first

1. **With filling on, a moisture can be used as a plot's weight.** It happens in a list that's parted
   by spaces, where a weight is blank.
   - Input: the plan `A,A,B,B`, this list, and **Fill in missing moistures** ticked.

         no weight moisture
         1  30     18.0
         2         18.4
         3  26     18.0
         4  27     18.0

   - Right: line 3 is refused, since by README.md a line that gives a yield needs `NA` in its blanks.
     It is refused if the list also has a test weight. With `NA` there, the plot is `No weight`, and A
     ranks 1 with 258.8.
   - Seen: the list is accepted. The plot is `Used`, with 18.4 lb at a filled 18.00%, and yields 158.7.
     A falls to rank 2 with 208.8, with no warning or doubt. With the box off, the plot is
     `No moisture`, and is exported as weighing 18.4.
2. **A plot's size can become its variety,** in a plan that's parted by spaces, where a plot's number
   is blank.
   - Input: this plan, and the list `30 15.5 / 15 15.5 / 25 15.5`.

         range column plot variety length
         1     1      101  Amber   20
         1     2           Amber   10
         1     3      103  Loess   20

   - Right: line 3 is refused, since by README.md a line that gives a size needs `NA` in its blanks.
     With `NA` there, Amber has two plots of 233.4.
   - Seen: the plan is accepted. Amber has one plot, and a variety named `10` ranks 3 with 133.3, on
     the form's size. An alley with a length and no number, `1 2 alley 3`, becomes a plot of variety `3`.
3. **A size's heading is read as if its words in another script weren't there.**
   - Input: the plan `range,column,variety,Length (м) / 1,1,A,5.3`, with the Cyrillic sign for meters,
     and the list `20 15.5`.
   - Right: by README.md, a heading with any other word gives no size, so A has 177.8. Or it's refused,
     as `Length (m)` is.
   - Seen: 5.3 is taken as feet, and A has 587.1. The form says that sizes come from `Length (м)`.
     `Length (см)`, `Area (亩)` and `穗 length` (ear length) are taken as the plot's feet too.
4. **"Save and go on" saves nothing if the trial's name is very long,** and still replaces the trial.
   It's rare, since it took 240 letters, or 85 Chinese characters. A name of 230 letters was saved.
   - Input: a trial with such a name. Choose **Open the sample**, then **Save and go on**, and reload.
   - Right: there's a file, or the form refuses the name. README.md says that unsaved work is replaced
     only after it's saved, and nobody cancelled the download.
   - Seen, on Linux: there's no file, the page doesn't say so, and the trial is gone.

### For the owner to decide

- **Should a poor plot's exact repeat be offered as a join?** With `A,B,C,D` and `24.1,18.0 /
  17.3,21.4 / 17.3,21.4 / 25.2,17.1 / 26.0,19.5`, the advice says that #2 and #3 "look like one plot,
  weighed in two parts". It doesn't say that they're identical. **Join them** doubles the worst plot,
  which then ranks 1 with 286.1 and no doubt. This is the likeliest of these to happen.
- **Should the advice allow for a plot's size?** In `A,B,C,D,E`, B is 35 ft long and the others 17.5.
  E wasn't cut, and the weights are 24, 48, 30 and 20. The advice calls B's 48 lb heavy enough for two
  plots. **Leave both out** then gives D the grain of C, and E that of D, with no doubt.
- **Should a line that's no weighing be refused?** Under `plot,weight,moisture`, the footer
  `Mean,25,15.5` is a weighing. So is `,,# D not cut` under `weight,moisture,notes`. Either one hides a
  skip, as the quoted note in the first review does.
- **Should an unbelievable reading give a doubt?** A moisture of 99.9 is used, for 0.3 bu/ac, which
  halves its variety's mean. So is a weight of 9999, for 86,259.2. A last line that's cut short to
  `25,1` is used at 1%, though the headings have a third column.
- **Should a map that's parted by spaces be refused if its lines differ in length?** A lone `C` that's
  typed above the D of `A B D` is put above A. The counts agree, and B, C and D get each other's grain.
  Only the picture shows it. Spaces have no way to write a gap, since `NA` is a variety.
- **Should the form name the list's unused columns, or check its counter?** A list numbered 3, 2, 1 is
  laid from the top, with no warning.
- **Should one stray tab or comma turn a table into a map?** `range,column,variety / 1,1,A / 1,2,B`,
  with a tab after the A, is accepted as three plots named for its lines. They're held back.
- **Should a blank line in a map count as a range?** In `A,B / , / C,D`, A is exported in range 2,
  though it's on the third line from the bottom.

README.md names these limits, and they work as it says:

- **A download that fails counts as saved.** After the browser refuses **Save this trial**, opening
  another trial asks nothing, and a reload loses the work.
- **Pinning an alley that has grain clears its neighbors' doubts.** With `A,alley,B,C` and the weights
  20, 25, 22 and 30, all three plots are doubtful until the alley is pinned. **Yields** still warns,
  but the exports then show nothing.
