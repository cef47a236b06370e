# Reviews

## 2027-01-07, after squares were added (c02e7c5)
I found one bug, which is slowness, and no answer that breaks a rule in NOTES.md.

### What I tried
All of it went through a caller that isn't committed.
- 100,000 small random layouts with squares, equal sizes, borders, panels, sheets and `max_shift`, and about 240 lists of 105 icons, against a model written for this review. It checked that nothing is crushed or hidden, that no listed request had room, and that requests which are left alone move nothing.
- 30,000 layouts with a frame's contents changed or a sheet scrolled. Nothing outside moved.
- 30,000 layouts with no squares, against the commit before squares. They all came out the same.
- 20,000 layouts at huge or tiny scales, or near 2^40 pixels. None panicked.
- About 330 kinds of list with 10,000 icons, and grids and scatter plots, for their times and for how far things move.

### Bug: a list of 10,000 bordered square icons takes minutes if their x differs from row to row
This is the ticket's case 8 with a border on each icon, and each at its own fractional x, as when it follows a label or marks a date on a timeline.

```stet
var layout = Layout(Rect(0, 0, 400, 240_000))
for at in 0..10_000 {
  row = layout.add(root, Rect(0, 24 * at, 400, 24))
  icon = layout.add(row, Rect(1000 + at * 7919 % 29_000, 300, 1800, 1800, over: 100))
  _ = layout.add_border(icon, Fraction(1))
  _ = layout.request_square(icon)
}

snapped = layout.snap(Fraction(5, 4))
```
**The right answer** comes in a couple of seconds at most. TICKET.md says so of "a list of 10,000 rows with a square icon in each", and README.md says under a tenth of a second. NOTES.md's one exception is for hundreds of icons that touch and are refused. Here no two icons touch, and nothing is listed or reported.

**What it did:** `snap` took 100 to 114 s, in a program from `stet build`. Without the requests it takes 0.3 s, and with one request for equal widths in their place, 0.5 s.
- 2,500 rows take 4 s, and 5,000 take 20 s.
- With x in thousandths of a unit it takes 277 s, and in 64ths, 23 to 29 s. In whole units it takes 0.2 s, and with no borders, 0.1 s.
- `max_shift: 2` doesn't cure it: that takes 54 s. Such lists were also slow at 11/10, 3/2 and 7/4, on a sheet and in a panel.
- A scatter plot of 10,000 such icons in a root of 1,000 by 700 takes 86 s, against 1 s without the requests. There about 4,500 are listed.

### For the owner to decide
These keep to NOTES.md, but could hurt a user. The scale is 5/4 unless another is given.
1. **Should asking for squares be able to halve an icon?** The ticket says that it "only evens out rounding". Twenty 18-unit icons that touch fill a root that's 360 by 36, with equal widths and squares requested. With no requests each is 22 or 23 wide. With them the last is 13 by 23, and is listed. If each icon is also 20 lower than the one before, in a root that's 360 by 400, and only squares are requested, the last is 13 by 13 and *nothing is listed*. A column of 60 that runs past the bottom of a root that's 600 high has two on screen that are 12 high. README.md doesn't warn of this.
2. **Is a split square good enough?** This is the open question in NOTES.md, and it departs from the ticket in three ways.
   - It can miss a size that fits. A toolbar at y = 2 is 18 high and a panel in height, and holds an 18-unit icon at 0, 0. The icon is 23 by 22 and is listed, though 22 by 22 fits.
   - Equal widths and squares don't always work together. At a scale of 1, two icons of 10.4 and 10.6 units lie on a sheet in width. Whichever comes first, a request is listed, though both could be 11 by 11.
   - One that's far from square isn't left alone. An item of 18 by 50 at x = 2, on a sheet in height, goes from x = 3 and 22 wide to x = 2 and 23 wide.
3. **Should I be told when strokes shrink or hide another item?** At a scale of 1, a root that's 20 wide has twenty touching strokes of 1/2, and then an item that's 10 wide. That item comes out 0 wide, and nothing is reported. In the bug's list, the borders alone take each icon from 22.5 pixels wide to 18 or 19, and move some by 36. The squares then make them 18 or 19 high too.
4. **Should equal rows that run past the root's edge distort what's near it?** In a root that's 600 high, 60 equal rows of 26 each have a label of 20 at y = 3. The 24th row starts at y = 736, but its label starts at 751 and is 14 high, not 25. And 100 equal rows of 18 under a header of 40 take it from 50 pixels to 25. Nothing is listed in either. A sheet is meant for these.
5. **Should a mean of exactly a half always round up?** At a scale of 1, a square of 10.4 by 10.6 is 10 by 10, though one of 10 by 11 is 11 by 11. NOTES.md allows it, since sizes are first rounded down to 1/65,536 of a pixel.
6. **Is six seconds acceptable for the case that README.md names?** 10,000 touching 18-unit icons with borders, filling the root, took 6 s, with 455 listed. The ticket makes no exception for it.
