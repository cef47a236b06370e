# pixelsnap
Rounds a nested fractional layout to device pixels at any scale, keeping shared edges shared, thin borders visible and matching items equal where possible.

It gathers the edges that coincide, fixes the strokes' widths, then gives matching items one size, and pushes the leftover error into the gaps. At a scale of 1.25:

    Each edge rounded by itself              Snapped
    ###############..##############          ###############.###############
    ###############..##############          #.............#.#.............#
    ##............#..#............#          #.............#.#.............#
    ##............#..#............#          #.............#.#.............#
    ###############..##############          ###############.###############

## Using it
Add it to your project with `stet add PATH/TO/THIS/FOLDER ui/pixelsnap`.

```stet
import ui/pixelsnap { Fraction, Layout, Rect, root }

fn main() {
  var layout = Layout(Rect(0, 0, 120, 30))

  // Three cards, each 100/3 units wide. A child's x and y are measured from its parent's corner.
  cards = [15, 130, 245].map(x => layout.add(root, Rect(x, 15, 100, 60, over: 3)))
  for card in cards { _ = layout.add_border(card, Fraction(1)) }
  same_width = layout.request_equal(cards, :width)

  snapped = layout.snap(Fraction(5, 4))
  for card in cards { Console.print("{snapped.rect(card)}") }
  if snapped.unmet_requests.has(same_width) { Log.line("the cards' widths differ") }
  for stroke in snapped.lacking_room { Log.line("item {Int(stroke.item)} lacks room") }
}
```
This prints three rectangles that are 42 pixels wide. demo/main.stet draws a longer version of the picture above.

| Call | What it does |
|-|-|
| `Fraction(5, 4)` | Makes an exact fraction, which has `plus`, `minus`, `times`, `divided_by` and `is_less_than`. |
| `Rect(x, y, width, height, over: 3)` | Makes a rectangle from numbers with one denominator. `Rect { x, y, width, height }` takes any four fractions. |
| `Layout(rect)` | Starts a layout with its `root`, whose edges go to their nearest pixels and stay there. |
| `layout.add(parent, rect)` | Adds a child and returns its id. It may overlap others, or stick out of its parent. |
| `layout.mark_stroke(item, :height)` | Marks a line, and says which dimension is its thickness. |
| `layout.add_border(item, thickness)` | Adds four strokes just inside an item, and returns their ids. |
| `layout.request_equal(items, :width)` | Asks for one width or one height, and returns the request's id. |
| `layout.request_square(item)` | Asks for an item's width and height to be one size, and returns the request's id. |
| `layout.mark_panel(item, :height)` | Makes an item a fixed frame, whose contents are snapped by themselves. |
| `layout.mark_sheet(item, :height)` | Makes an item something that scrolls behind its parent, and grows as its contents need. |
| `layout.snap(scale)` | Returns `rects`, which are measured from the device's origin, `lacking_room` and `unmet_requests`. |

- **Rounding adds up.** Forty equal rows of 22.5 pixels end 20 pixels from their exact place, and their contents move with them. If you'd rather have the request reported, pass `max_shift: 2` to `snap`, and no edge will be more than two pixels from its nearest one.
- **Equal rows that run past the root's edge belong on a sheet.** Otherwise that edge stays on its pixel, and no other can drift across it. So the rows that show may be made smaller, or take up to half of whatever is above them, and a row that crosses the edge can leave its contents behind. At a scale of 5/4, in a root that's 600 high, 100 rows of 18 take a header of 40 from 50 pixels to 25. Among 60 rows of 26, the one at the edge has its label 15 pixels down and 14 high, for 4 and 25. Neither is reported.
- **A request only evens out sizes that are within a pixel,** counting the items that earlier requests have tied to its own. Otherwise it's left alone, and listed if the sizes differ.
- **Items under a pixel can vanish** when their edges round to the same pixel, so mark any that have to show as strokes. A request never hides one that would have shown. If one of its items would, they all get a pixel or more, or the request is listed.
- **One stroke that can't fit may get others of its thickness reported,** even distant ones in its group, since the rest then only get what a nudge of a pixel gives them.
- **There's no search of combinations of sizes.** Room is judged with the other strokes, and the requests that were met, at the sizes that they got. So something can be reported that would have fitted if they'd had other sizes.
- **Failures.** A negative size, a scale that isn't positive, marking the root as a panel or a sheet, and a position or a marked size beyond 2^40 pixels fail with a `LayoutError`. A zero denominator, or a fraction whose parts outgrow 64 bits, fails with a `FractionError`. Use an id only with the layout that it came from.
- **Speed.** A table of 360 items takes about a millisecond, and one of 18,000 about a tenth of a second. In a list of equal rows, the time grows in step with the rows. 50,000 with a line under each take a third of a second and 120 MB, and up to about two seconds with borders, labels, overlaps and requests that are refused. It's the same on a sheet, and 10,000 small panels take about half a second. 10,000 rows with a square icon in each take under a tenth of a second. With borders, that's under half a second if the icons touch and can't all be square, or each has its own x, and about two seconds if both, or for a scatter plot. It can be four if their requests are also out of order.
- **What's slow.** The time can still grow with the square of the size where requests are nested hundreds deep, or thousands of separate requests for several items each press on each other. With 50,000 rows, that can take minutes, so make one request for all of them. Two columns of 25,000 rows that are crowded with hairlines can take 15 s to put their contents in place.

NOTES.md has the rules for who gets room when there isn't enough.

## Positions from floats
Round them first. The float 0.1 is exactly a fraction over 2^55, so adding an ordinary size to it fails with `overflow`.

To keep shared edges shared, round edges and not sizes. Measure each edge from the window's corner, round it to one fine grid, and subtract those to get the offset and the size:

```stet
fn on_grid(edge: F64) -> Int { (edge * 1024.0).round().to_int() else panic("not a position") }

// Each list has the left, top, right and bottom edges, from the window's corner.
fn rect_of(item: [F64; 4], parent: [F64; 4]) -> Rect {
  (left, top) = (on_grid(item[0]), on_grid(item[1]))
  (x, y) = (left - on_grid(parent[0]), top - on_grid(parent[1]))
  Rect(x, y, on_grid(item[2]) - left, on_grid(item[3]) - top, over: 1024)
}
```
Items that share an edge have to use the same float for it, since two that differ in the last bit can round apart. Strokes only match if their thicknesses are exactly equal, so round a thickness once, and measure it from the edge that the stroke shares, as `add_border` does.

## Squares
At a scale of 5/4, an icon of 18 units can come out 22 wide and 23 high. Here's a row of them that stay square, and match each other:

```stet
import ui/pixelsnap { Fraction, Layout, Rect, root }

fn main() {
  var layout = Layout(Rect(0, 0, 100, 30))
  icons = [2, 26, 50].map(x => layout.add(root, Rect(x, 4, 18, 18)))
  for icon in icons { _ = layout.request_square(icon) }
  _ = layout.request_equal(icons, :width)

  snapped = layout.snap(Fraction(5, 4))
  for icon in icons { Console.print("{snapped.rect(icon)}") }
}
```
Each is 23 by 23, whichever request comes first. A square is a request like the others: it's numbered with them, takes its turn for room after the strokes, and is in `unmet_requests` if its width and height differ. It takes the size that fits and is closest to their mean, rounded, and is left alone if they're over a pixel apart.

Unless it's left alone, no request takes either side over a pixel from its exact size, and one that would have to is listed. That doesn't hold for a side that crowded strokes have already put further off.

## Panels and sheets
Every edge along an axis is snapped with all the others, so equal rows in one part of a screen can squeeze another. To have a part snapped apart, mark it as a panel or a sheet, in width, height or both, before or after adding its children. Here's a list that scrolls between a header and a footer:

```stet
import ui/pixelsnap { Fraction, Layout, Rect, root }

fn main() {
  var layout = Layout(Rect(0, 0, 400, 600))
  header = layout.add(root, Rect(0, 0, 400, 40))
  view = layout.add(root, Rect(0, 40, 400, 540))
  footer = layout.add(root, Rect(0, 580, 400, 20))

  // The sheet's offset is how far it's scrolled, here by 10 units.
  sheet = layout.add(view, Rect(0, -10, 400, 1800))
  layout.mark_sheet(sheet, :height)
  rows = List.filled_by(100, at => layout.add(sheet, Rect(0, 18 * at, 400, 18)))
  _ = layout.request_equal(rows, :height)

  snapped = layout.snap(Fraction(5, 4))
  for item in [header, view, footer, sheet, rows[0]] { Console.print("{snapped.rect(item)}") }
}
```
The header, the view and the footer are 50, 675 and 25 pixels high. Every row is 23, and the sheet starts at y = 38 and is 2,300 high, so it can scroll by 1,625 pixels. With another offset, the sheet and its rows move by whole pixels, and no size changes. Headings and footers among a sheet's rows keep their sizes to within a pixel, unless you pass `max_shift`, or they're inside another requested item.

An item's contents are all its descendants, its border included. The contents of each panel or sheet are a *group* with its own two edges, and the items outside them all are another. Panels and sheets nest, and an item with both marks is a sheet. In a dimension that isn't marked, everything is ordinary, so a scrolling table's columns still line up with its header.

| | A panel | A sheet |
|-|-|-|
| Where it starts | It's snapped with the items around it, as if it were empty. | At its parent's snapped start, plus its own offset, rounded. |
| Its size | What it is with no requests. | What its contents need. |
| What it gives up | It can't grow for its contents, or change size to match another item. So a stroke or a request may be reported that would otherwise have fitted. | It needn't line up with anything around it, or stay inside its parent, and may end far from its exact place. |

Both give up these things:
- **Edges of different groups needn't coincide or keep their order.** Contents are measured from their frame's snapped start, and so is `max_shift`. Rows in two panes may come out of line.
- **Strokes inside have no say in their width.** Those outside every panel and sheet settle it, or else it's the nearest. One that doesn't fit at that width is reported.
- **A request across groups is split,** and each share takes the size that suits its own items and room. If those differ, the request is listed, even where one size would have fitted them all.
- **A square is split if its width and height have different frames,** as on a sheet that only scrolls vertically. There the width is snapped with the items outside, so it can't depend on the height. It takes its own rounded size, or the closest that fits, even if the height is far off. The height follows it, or the request is listed. To have either side give way, mark the frame in both dimensions.

## What's proved
Building a layout:
- `Layout`, `add`, `add_border`, `mark_stroke`, `mark_panel`, `mark_sheet`, `request_equal` and `request_square` store what they were given, and change nothing else. A child lies at its parent's corner plus its offset, and a border is four strokes just inside its item. A call that fails changes nothing, and only a negative size, marking the root as a panel or a sheet, or the arithmetic on fractions can make one fail.
- When arithmetic on fractions gives an answer, it's exact.

Every result that `snap` returns keeps to these rules. An item counts as a panel or a sheet only in the dimensions that it's marked in.
- Within each group, edges that coincided still coincide and no two swap order, so a child that was inside its parent stays inside, unless it's a sheet. With no panels or sheets, the whole layout is one group.
- A sheet starts at its parent's snapped start, plus its own offset rounded to the nearest pixel.
- The root's edges are on their nearest pixels.
- If you pass `max_shift`, no edge is further than that from its nearest pixel. In a panel or on a sheet, the nearest pixel is measured from that frame's snapped start, and stops at a panel's far edge.
- A stroke that isn't in `lacking_room` has its exact thickness rounded down or up, and at least a pixel. All such strokes of one exact thickness come out equal, whether upright or level, and in whichever group.
- `lacking_room` holds only strokes, and none that came out as thick as an unreported stroke of the same exact thickness.
- If the strokes outside the panels and sheets can all have their nearest widths (at least a pixel) within the rules above, they all get them and none is reported, whatever has been requested.
- Requests hide nothing: an item that's at least a pixel wide without them is at least a pixel wide with them, and the same goes for heights.
- Requests never change a panel's size.
- A request is in `unmet_requests` exactly when its items' sizes differ, or for a square, when its item's width and height do. That requests are ever met is only tested.

Without `max_shift`, these rules don't keep an ordinary item near its exact place or size, even if nothing is reported. Crowded strokes can squeeze it to nothing, and requests can take half of it.

`snap` fails only if the scale isn't positive, or a position or a size is beyond 2^40 pixels.

The proofs cover calls that return or fail. They don't rule out a panic, such as an overflow, or a loop that never ends. They assume the claims of Stet's own libraries. `stet prove --list-claims` lists this package's claims.

## What's only tested
The random layouts have borders, items that stick out of the root, and `max_shift`.
- That there was no room for what's reported, when the strokes can't all have their nearest widths, and for any request. One thickness or one request is compared with trying every arrangement of small layouts. Among several, a plain model checks that there's no room while the other strokes, and the requests that were met, keep the sizes that they got.
- That nothing outside a panel or a sheet changes with its contents, and that scrolling a sheet moves what's on it as one and changes nothing else.
- That strokes in a panel or on a sheet get their width if there's room, that each share of a split request takes the closest size that fits, and that a sheet's far edge takes its rows' drift, while its headings and footer keep their sizes to within a pixel.
- That a square takes the closest size that fits, or its outer side's if it's split, and that it settles on one size with the requests that it's linked to.
- That requests leave a square's sides within a pixel of their exact sizes. It's proved that a side's limits are exact, and that the requests in a group keep to the limits that they're given. Giving each side its limits, and telling whether its square is left alone, are only tested.
- Who gets room first, as NOTES.md has it. That impossible requests cost a later one nothing is tested with one other request in play. Among several, they occasionally do.
- Which requests are left alone, and that they move nothing.
- That what's inside equal rows moves with them, in lists with gaps, separators and several sections, and in columns side by side wherever a plain model finds room.
- That requests leave every item and gap half of its whole pixels, and that with no strokes or requests every edge goes to its nearest pixel, measured as above.
- That fractions are in lowest terms, and fail with `overflow` only when an answer doesn't fit.
- That the time for a list grows in step with its rows. test/lists.stet compares lists of 5,000 and 50,000, and 1,000 panels with 10,000. test/icons.stet does the same for square icons, and times 10,000 with borders in random styles.
- That `snap` returns, and doesn't panic on valid input. It's run on up to 300,000 items.

## What's checked at run time
An id that's beyond a layout's items panics. One from another layout that happens to be in range isn't noticed.
