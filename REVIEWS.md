# Reviews

## 2027-01-07, after squares were added (c02e7c5)
I found one bug, which is slowness, and no answer that breaks a rule in NOTES.md.

### What I tried
All of it went through a caller that isn't committed.
- 100,000 small random layouts with squares, equal sizes, borders, panels, sheets and `max_shift`, and about 240 lists of 105 icons, against a model written for this review. It checked that nothing is crushed or hidden, that no listed request had room, and that requests which are left alone move nothing.
- 30,000 layouts with a frame's contents changed or a sheet scrolled. Nothing outside moved.
- 30,000 layouts with no squares, against the commit before squares. They all came out the same.
- 20,000 layouts at huge or tiny scales, or near 2^40 pixels. None panicked.
- About 330 kinds of list with 10,000 icons, and grids and scatter plots, for their times and for how far things move.

### Bug: a list of 10,000 bordered square icons takes minutes if their x differs from row to row
This is the ticket's case 8 with a border on each icon, and each at its own fractional x, as when it follows a label or marks a date on a timeline.

```stet
var layout = Layout(Rect(0, 0, 400, 240_000))
for at in 0..10_000 {
  row = layout.add(root, Rect(0, 24 * at, 400, 24))
  icon = layout.add(row, Rect(1000 + at * 7919 % 29_000, 300, 1800, 1800, over: 100))
  _ = layout.add_border(icon, Fraction(1))
  _ = layout.request_square(icon)
}

snapped = layout.snap(Fraction(5, 4))
```
**The right answer** comes in a couple of seconds at most. TICKET.md says so of "a list of 10,000 rows with a square icon in each", and README.md says under a tenth of a second. NOTES.md's one exception is for hundreds of icons that touch and are refused. Here no two icons touch, and nothing is listed or reported.

**What it did:** `snap` took 100 to 114 s, in a program from `stet build`. Without the requests it takes 0.3 s, and with one request for equal widths in their place, 0.5 s.
- 2,500 rows take 4 s, and 5,000 take 20 s.
- With x in thousandths of a unit it takes 277 s, and in 64ths, 23 to 29 s. In whole units it takes 0.2 s, and with no borders, 0.1 s.
- `max_shift: 2` doesn't cure it: that takes 54 s. Such lists were also slow at 11/10, 3/2 and 7/4, on a sheet and in a panel.
- A scatter plot of 10,000 such icons in a root of 1,000 by 700 takes 86 s, against 1 s without the requests. There about 4,500 are listed.

### For the owner to decide
These keep to NOTES.md, but could hurt a user. The scale is 5/4 unless another is given.
1. **Should asking for squares be able to halve an icon?** The ticket says that it "only evens out rounding". Twenty 18-unit icons that touch fill a root that's 360 by 36, with equal widths and squares requested. With no requests each is 22 or 23 wide. With them the last is 13 by 23, and is listed. If each icon is also 20 lower than the one before, in a root that's 360 by 400, and only squares are requested, the last is 13 by 13 and *nothing is listed*. A column of 60 that runs past the bottom of a root that's 600 high has two on screen that are 12 high. README.md doesn't warn of this.
2. **Is a split square good enough?** This is the open question in NOTES.md, and it departs from the ticket in three ways.
   - It can miss a size that fits. A toolbar at y = 2 is 18 high and a panel in height, and holds an 18-unit icon at 0, 0. The icon is 23 by 22 and is listed, though 22 by 22 fits.
   - Equal widths and squares don't always work together. At a scale of 1, two icons of 10.4 and 10.6 units lie on a sheet in width. Whichever comes first, a request is listed, though both could be 11 by 11.
   - One that's far from square isn't left alone. An item of 18 by 50 at x = 2, on a sheet in height, goes from x = 3 and 22 wide to x = 2 and 23 wide.
3. **Should I be told when strokes shrink or hide another item?** At a scale of 1, a root that's 20 wide has twenty touching strokes of 1/2, and then an item that's 10 wide. That item comes out 0 wide, and nothing is reported. In the bug's list, the borders alone take each icon from 22.5 pixels wide to 18 or 19, and move some by 36. The squares then make them 18 or 19 high too.
4. **Should equal rows that run past the root's edge distort what's near it?** In a root that's 600 high, 60 equal rows of 26 each have a label of 20 at y = 3. The 24th row starts at y = 736, but its label starts at 751 and is 14 high, not 25. And 100 equal rows of 18 under a header of 40 take it from 50 pixels to 25. Nothing is listed in either. A sheet is meant for these.
5. **Should a mean of exactly a half always round up?** At a scale of 1, a square of 10.4 by 10.6 is 10 by 10, though one of 10 by 11 is 11 by 11. NOTES.md allows it, since sizes are first rounded down to 1/65,536 of a pixel.
6. **Is six seconds acceptable for the case that README.md names?** 10,000 touching 18-unit icons with borders, filling the root, took 6 s, with 455 listed. The ticket makes no exception for it.

## 2027-01-07, a second look at the same code (e90e6f7)
I found three bugs: two wrong answers that aren't reported, and one slow list. None needs a square, and none breaks a rule that's proved. The bug above is still open.

### What I tried
The first review looked mostly at squares and room. I looked at where things end up, and at long lists at other scales, through a caller that isn't committed.
- 8,000 layouts with one to three columns of equal rows, and 18,000 with two, for whether labels stay in place in their rows. That found bug 1. No single column was wrong.
- 4,000 sheets with one to four sections of touching rows, for whether the headings and the footer keep their sizes. That found bug 2. No single section was wrong.
- About 4,000 lists of 10,000 rows, at 11 scales and with and without `max_shift`, for their times. That found bug 3. Unless the rows overlapped, each took under a second. Tables, trees, bar charts and Gantt charts of 10,000 rows took 1.2 s at most.
- 60,000 small random layouts, each also with x and y swapped, moved by whole pixels, in other units, with its marks and its requests' items in another order, with every request made twice, and with a huge `max_shift` if it had none. The answers always agreed.
- 40,000 small layouts with no panels or sheets, against a model written for this review. No reported thickness had room, no stroke was invisible if all could show, and no lone request missed a closer size.
- 100,000 offsets with parts of up to 63 bits. `add` failed exactly when the sum didn't fit, and otherwise the item started at its nearest pixel.

### Bug 1: labels are halved and pushed out of place where two columns of equal rows run side by side
The second column starts lower than the first, as under a picture. There's one request and no other mark.

```stet
var layout = Layout(Rect(0, 0, 400, 1000)), rows = List<ItemId>()
for (x, top) in [(0, 0), (200, 440)] {
  for at in 0..20 { rows.push(layout.add(root, Rect(x, top + 26 * at, 200, 26))) }
}

labels = rows.map(row => layout.add(row, Rect(8, 5, 100, 16)))
_ = layout.request_equal(rows, :height)
snapped = layout.snap(Fraction(5, 4))
```
**The right answer** has each label about 6 pixels down its row and 20 high, as it is without the request. NOTES.md says "What's inside a matching item moves with it, to within a pixel and a half plus their changes of size, unless other marks are in the way", which is 2 pixels here. README.md says that equal rows' "contents move with them". There's room: if the same items lie on a sheet, the second column starts at y = 558 and ends at 1,218, inside the root's 1,250, and its labels and the first's are in place.

**What it did:** every row is 33 high and nothing is reported, but eight labels are 10 high. `labels[16]` to `labels[19]` are 4 pixels down their rows, and `labels[20]` to `labels[23]` are 19 down. For example, `rows[20]` is at y = 545 and its label at 564.
- It's the same with a request for each column, or with both columns in one panel.
- Of 3,005 such layouts, with rows of 18 to 30 units and 30 or fewer in a column, 507 broke the rule.
- A sheet doesn't always cure it. On one that's 2,000 high, 60 rows of 30 units lie 31 apart, with one more beside them at y = 1,454, all in one request. That one's label, 26 units at an offset of 2, is 15 pixels down its row and 21 high. It should be about 3 down and 32 high.

### Bug 2: on a sheet, a heading between two sections of equal rows grows or shrinks
This is a scrolling list with sections. The rows touch, so there's no gap to take their error.

```stet
var layout = Layout(Rect(0, 0, 400, 600)), headings = List<ItemId>(), y = 0
sheet = layout.add(root, Rect(0, 0, 400, 3948))
layout.mark_sheet(sheet, :height)
for (count, height) in [(100, 18), (100, 21)] {
  headings.push(layout.add(sheet, Rect(0, y, 400, 24)))
  rows = List.filled_by(count, at => layout.add(sheet, Rect(0, y + 24 + height * at, 400, height)))
  _ = layout.request_equal(rows, :height)
  y += 24 + height * count
}

snapped = layout.snap(Fraction(5, 4))
```
**The right answer** has both headings 30 pixels high, which is their exact size, and a sheet of 4,960. NOTES.md says "On a sheet, the drift of equal items that touch, or have only strokes between them, moves all that follows them and the far edge instead". Neither of its exceptions applies, since the rows have no gaps and aren't inside a requested item.

**What it did:** the second heading is 43 high and the sheet is 4,973, with nothing reported.
- With 1,000 rows in each section, on a sheet that fits them, the heading is 155 high.
- It also happens if all the rows are alike. With 40 rows of 18 and then 20, it's 25 high. With 200 and then 100 it's 23, even with one request for them all.
- In 1,318 of the 4,000 random sheets, a heading or the footer was over 2 pixels from its exact size.

### Bug 3: 50,000 equal bordered rows take minutes if they overlap by a unit
Each row is pulled up by a unit, as is done to merge borders, and the borders are hairlines.

```stet
var layout = Layout(Rect(0, 0, 400, 17 * 50_000 + 1))
rows = List.filled_by(50_000, at => layout.add(root, Rect(0, 17 * at, 400, 18)))
for row in rows { _ = layout.add_border(row, Fraction(1, 2)) }
_ = layout.request_equal(rows, :height)
snapped = layout.snap(Fraction(5, 4))
```
**The right answer** comes in a couple of seconds. README.md says that "in a list of equal rows, the time grows in step with the rows", and that 50,000 take "up to about two seconds with borders, labels and requests that are refused". Its exceptions are for nested requests, or thousands of separate ones, and here there's one.

**What it did:** `snap` took 105 s, in a program from `stet build`, and listed the request. 5,000 rows take 1.3 s, and 10,000 take 5.5 s.
- Without the request it takes 0.4 s. With rows that just touch, or overlap by exactly the border, it's under 1.5 s, and so it is with `max_shift: 2`.
- It doesn't need a refusal. On a sheet at a scale of 9/4, nothing is listed, and it takes 36 s.
- Rows that overlap by 1, with just a line of 2 inside each one's bottom edge, are slow too: 10,000 take 3.3 s at 11/10.

### For the owner to decide
7. **Should positions that come from floats work?** README.md says that a fraction can outgrow 64 bits, but not how soon. The float 0.1 is exactly `Fraction(3_602_879_701_896_397, 36_028_797_018_963_968)`, and `add` fails with `overflow` for an item at that x that's 300 wide. So a caller whose layout is in floats has to round it first, in a way that keeps shared edges shared.
