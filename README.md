# pixelsnap
This Stet package rounds a layout to whole device pixels. It's for programs that lay out a screen in fractional units, and then have to draw it at a display scale such as 1.25.

If each edge is rounded by itself, borders come out uneven, and so do buttons that should match. pixelsnap keeps shared edges shared, thin borders visible and matching items equal, and tells you where there was no room for that.

    Each edge rounded by itself              Snapped
    ###############..##############          ###############.###############
    ###############..##############          #.............#.#.............#
    ##............#..#............#          #.............#.#.............#
    ##............#..#............#          #.............#.#.............#
    ###############..##############          ###############.###############

`stet run demo/main.stet` draws a longer version of this picture.

## Snapping a layout
You describe the layout as a tree of rectangles, in exact fractions. You mark its *strokes*, which are the lines and borders that have to stay visible and even. You make a *request* for each set of items that should have one size. Then you call `snap` with the scale. It fixes the strokes' widths first, gives matching items one size next, and pushes the leftover error into the gaps.

This is demo/cards.stet:

```stet
import pixelsnap { Fraction, Layout, Rect, root }

fn main() {
  var layout = Layout(Rect(0, 0, 120, 30))

  // Each card is 100/3 units wide. A child's x and y are measured from its parent's corner.
  cards = [15, 130, 245].map(x => layout.add(root, Rect(x, 15, 100, 60, over: 3)))
  for card in cards { _ = layout.add_border(card, Fraction(1)) }
  _ = layout.request_equal(cards, :width)

  snapped = layout.snap(Fraction(5, 4))
  for card in cards { Console.print("{snapped.rect(card)}") }
  Console.print("Strokes that lack room: {snapped.lacking_room.size}")
  Console.print("Requests that weren't met: {snapped.unmet_requests.size}")
}
```

Run it from this folder with `stet run demo/cards.stet`. It prints:

```
PixelRect { x: 6, y: 6, width: 42, height: 25 }
PixelRect { x: 54, y: 6, width: 42, height: 25 }
PixelRect { x: 102, y: 6, width: 42, height: 25 }
Strokes that lack room: 0
Requests that weren't met: 0
```

Each card is exactly 41 2/3 pixels wide, and all three come out 42.

To use the package in your own project, run `stet add PATH/TO/THIS/FOLDER ui/pixelsnap` there, and write `import ui/pixelsnap` in place of `import pixelsnap`.

| Call | What it does |
|-|-|
| `Fraction(5, 4)` | Makes an exact fraction, which has `plus`, `minus`, `times`, `divided_by` and `is_less_than`. |
| `Rect(x, y, width, height, over: 3)` | Makes a rectangle from numbers with one denominator. `Rect { x, y, width, height }` takes any four fractions. |
| `Layout(rect)` | Starts a layout with its `root`, whose edges go to their nearest pixels and stay there. |
| `layout.add(parent, rect)` | Adds a child and returns its id. It may overlap others, or stick out of its parent. |
| `layout.mark_stroke(item, :height)` | Marks a line, and says which dimension is its thickness. |
| `layout.add_border(item, thickness)` | Adds four strokes just inside an item, and returns their ids. |
| `layout.request_equal(items, :width)` | Asks for one width or one height, and returns the request's id. |
| `layout.request_square(item)` | Asks for an item's width and height to be one size, and returns the request's id. |
| `layout.mark_panel(item, :height)` | Makes an item a fixed frame, whose contents are snapped by themselves. |
| `layout.mark_sheet(item, :height)` | Makes an item something that scrolls behind its parent, and grows as its contents need. |
| `layout.snap(scale)` | Returns every item's rectangle in pixels, measured from the device's origin. It also lists the strokes that had no room in `lacking_room`, and the requests that weren't met in `unmet_requests`. |
| `layout.snap(scale, max_shift: 2)` | Does the same, but keeps every edge within two pixels of its nearest one. |

A request takes the size that fits and is closest to its items' mean, rounded. NOTES.md has the rules for who gets room when there isn't enough.

A call fails with a `LayoutError` if a size is negative, the scale isn't positive, you mark the root as a panel or a sheet, or a position or a marked size is beyond 2^40 pixels. It fails with a `FractionError` if a denominator is zero, or a fraction's parts outgrow 64 bits.

## Squares
At a scale of 5/4, an icon of 18 units can come out 22 wide and 23 high. This program keeps a row of them square, and makes them match each other:

```stet
import ui/pixelsnap { Fraction, Layout, Rect, root }

fn main() {
  var layout = Layout(Rect(0, 0, 100, 30))
  icons = [2, 26, 50].map(x => layout.add(root, Rect(x, 4, 18, 18)))
  for icon in icons { _ = layout.request_square(icon) }
  _ = layout.request_equal(icons, :width)

  snapped = layout.snap(Fraction(5, 4))
  for icon in icons { Console.print("{snapped.rect(icon)}") }
}
```

Each icon is 23 by 23, whichever request comes first. A square is a request like the others. It's numbered with them, takes its turn for room after the strokes, and is in `unmet_requests` if its width and height differ. It goes by the mean of its width and its height, even if they'd have come out equal anyway.

No request takes either side of a square over a pixel from its exact size, and one that would have to is listed. That doesn't hold for a side that crowded strokes have already put further off, or for a square that's [left alone](#requests-that-are-left-alone).

## Panels and sheets
Every edge along an axis is snapped with all the others, so a mark in one part of a screen can move an edge in another, and equal rows can squeeze what's around them. To have a part snapped by itself, mark it as a *panel*, which is a fixed frame, or as a *sheet*, which scrolls behind its parent. You can mark it in width, height or both, before or after adding its children. This program has a list that scrolls between a header and a footer:

```stet
import ui/pixelsnap { Fraction, Layout, Rect, root }

fn main() {
  var layout = Layout(Rect(0, 0, 400, 600))
  header = layout.add(root, Rect(0, 0, 400, 40))
  view = layout.add(root, Rect(0, 40, 400, 540))
  footer = layout.add(root, Rect(0, 580, 400, 20))

  // The sheet's offset is how far it's scrolled, here by 10 units.
  sheet = layout.add(view, Rect(0, -10, 400, 1800))
  layout.mark_sheet(sheet, :height)
  rows = List.filled_by(100, at => layout.add(sheet, Rect(0, 18 * at, 400, 18)))
  _ = layout.request_equal(rows, :height)

  snapped = layout.snap(Fraction(5, 4))
  for item in [header, view, footer, sheet, rows[0]] { Console.print("{snapped.rect(item)}") }
}
```

The header, the view and the footer are 50, 675 and 25 pixels high. Every row is 23, and the sheet starts at y = 38 and is 2,300 high, so it can scroll by 1,625 pixels. With another offset, the sheet and its rows move by whole pixels, and no size changes. Headings and footers above, between or below a sheet's rows keep their sizes to within a pixel, whether the rows touch or not, unless you pass `max_shift` or they're inside another requested item.

An item's *contents* are all its descendants, its border included. The contents of each panel or sheet are snapped together with its own two edges, as one *group*, and the panel or sheet is that group's *frame*. The items outside them all are another group, whose frame is the root. Panels and sheets nest, and an item with both marks is a sheet. In a dimension that isn't marked, everything is ordinary, so a scrolling table's columns still line up with its header.

| | A panel | A sheet |
|-|-|-|
| Where does it start? | It's snapped with the items around it, as if it were empty. | It starts at its parent's snapped start, plus its own offset, rounded. |
| What size is it? | It has the size that it has with no requests. | It has the size that its contents need. |
| What does it give up? | It can't grow for its contents, or change size to match another item. So a stroke or a request may be reported that would otherwise have fitted. | It needn't line up with anything around it, or stay inside its parent, and may end far from its exact place. |

In a panel or on a sheet, an edge's nearest pixel is measured from the frame's snapped start, and it stops at a panel's far edge rather than cross it from either side. That's where the edge goes if there are no strokes or requests. `max_shift` is measured from there too, even for a sheet's far edge.

## Positions from floats
Round floats before you make fractions of them. The float 0.1 is exactly a fraction over 2^55, so adding an ordinary size to it fails with `overflow`.

To keep shared edges shared, round edges and not sizes. Measure each edge from the window's corner, round it to one fine grid, and subtract those to get the offset and the size:

```stet
fn on_grid(edge: F64) -> Int { (edge * 1024.0).round().to_int() else panic("not a position") }

// Each list has the left, top, right and bottom edges, from the window's corner.
fn rect_of(item: [F64; 4], parent: [F64; 4]) -> Rect {
  (left, top) = (on_grid(item[0]), on_grid(item[1]))
  (x, y) = (left - on_grid(parent[0]), top - on_grid(parent[1]))
  Rect(x, y, on_grid(item[2]) - left, on_grid(item[3]) - top, over: 1024)
}
```

Items that share an edge have to use the same float for it, since two that differ in the last bit can round apart. Strokes only match if their thicknesses are exactly equal, so round a thickness once, and measure it from the edge that the stroke shares, as `add_border` does.

## Limits
- **Rounding adds up.** Forty equal rows of 22.5 pixels end 20 pixels from their exact place, and their contents move with them. If you'd rather have the request listed, pass `max_shift`.
- **Equal rows that run past the root's edge belong on a sheet.** Otherwise that edge stays on its pixel, and no other can drift across it. So the rows that show may be made smaller, or take up to half of whatever is above them, and a row that crosses the edge can leave its contents behind. At a scale of 5/4, in a root that's 600 high, 100 rows of 18 take a header of 40 from 50 pixels to 25. Among 60 rows of 26, the one at the edge has its label 15 pixels down and 14 high, where it should be 4 down and 25 high. Neither is reported.
- **Items under a pixel can vanish** when their edges round to the same pixel, so mark any that have to show as strokes. A request never hides one that would have shown. If one of its items would, they all get a pixel or more, or the request is listed.
- **One stroke that can't fit may get others of its thickness reported,** even distant ones in its group. The rest then only get their width if that moves no edge by more than a pixel.
- **There's no search of combinations of sizes.** Thicknesses and requests are settled one after another, and room is judged with the other strokes, and the requests that were met, at the sizes that they got. So something can be reported that would have fitted if they'd had other sizes.

### Requests that are left alone
A request only evens out rounding. It's *left alone* if it would tie together items whose exact sizes are over a device pixel apart, as a square would if its width and height are. It then moves nothing, and is listed if its items' sizes differ.

That counts the items that earlier requests have tied to its own, whether or not those requests found room, unless they were left alone themselves. Two requests in one group are *linked*, and tie their items together, if they share an item, or have items with the same two edges in that dimension. A square links the requests on its width with those on its height.

### Across groups
- **Edges of different groups needn't coincide or keep their order.** So rows in two panes may come out of line.
- **Strokes in a panel or on a sheet have no say in their width.** Those outside every panel and sheet settle it, or else it's the nearest. One that doesn't fit at that width is reported, and never rounds the other way.
- **A request that names items in several groups is split.** Each group's *share* is a request of its own there, even if it has one item or they're equal already. If the shares take different sizes, the request is listed, even where one size would have fitted them all.
- **A square is split if its width and height have different frames,** as on a sheet that only scrolls vertically. The side whose frame is further out is like any share of one item. It takes its own rounded size, or the closest that fits, even if the other side is far off. The inner side takes its turn in its own group, and gets the size that the outer one got, or else the request is listed. It counts as tied to all that the outer side is tied to, even by later requests, so only the inner side can be left alone. To have either side give way, mark the frame in both dimensions.

### Speed
For a plain list of equal rows, the time grows about in step with the number of rows, with or without gaps, overlaps, lines and labels, and on a sheet or not.

| Layout | Time to snap it |
|-|-|
| A table of 360 items | About a millisecond |
| A table of 18,000 items | About 0.1 s |
| 50,000 rows with a line under each | About 0.3 s, in 120 MB |
| The same with borders, labels, overlaps and requests that are refused | Up to about 2 s |
| 10,000 small panels | About 0.5 s |
| 10,000 rows with a square icon in each | Under 0.1 s |
| The same with borders, if the icons touch and can't all be square, or each has its own x | Under 0.5 s |
| The same if both are so, or for a scatter plot | About 2 s, or 4 s if the requests are also out of order |

The time can still grow with the square of the size where requests are nested hundreds deep, or thousands of separate requests for several items each press on each other. With 50,000 rows, that can take minutes, so make one request for all of them. Two columns of 25,000 rows that are crowded with hairlines can take 15 s to put their contents in place.

## What's proved
Stet's prover checks these promises for every input. The claims on `snap` are at the top of snapping.stet, and claims.stet defines their terms. The claims on building a layout are in pixelsnap.stet, and building_claims.stet defines theirs.

A layout holds what you put in it:
- `Layout`, `add`, `add_border`, `mark_stroke`, `mark_panel`, `mark_sheet`, `request_equal` and `request_square` store what they were given, and change nothing else. A child lies at its parent's corner plus its offset, and a border is four strokes just inside its item. A call that fails changes nothing, and only a negative size, marking the root as a panel or a sheet, or the arithmetic on fractions can make one fail.
- When arithmetic on fractions gives an answer, it's exact.

Every result that `snap` returns keeps to these rules. An item counts as a panel or a sheet only in the dimensions that it's marked in.
- Within each group, edges that coincided still coincide and no two swap order, so a child that was inside its parent stays inside, unless it's a sheet. With no panels or sheets, the whole layout is one group.
- A sheet starts at its parent's snapped start, plus its own offset rounded to the nearest pixel.
- The root's edges are on their nearest pixels.
- If you pass `max_shift`, no edge is further than that from its nearest pixel. In a panel or on a sheet, the nearest pixel is measured from that frame's snapped start, and stops at a panel's far edge.
- A stroke that isn't in `lacking_room` has its exact thickness rounded down or up, and at least a pixel. All such strokes of one exact thickness come out equal, whether upright or level, and in whichever group.
- `lacking_room` holds only strokes, and none that came out as thick as an unreported stroke of the same exact thickness.
- If the strokes outside the panels and sheets can all have their nearest widths (at least a pixel) within the rules above, they all get them and none is reported, whatever has been requested.
- Requests hide nothing: an item that's at least a pixel wide without them is at least a pixel wide with them, and the same goes for heights.
- Requests never change a panel's size.
- A request is in `unmet_requests` exactly when its items' sizes differ, or for a square, when its item's width and height do. That requests are ever met is only tested.

Without `max_shift`, these rules don't keep an ordinary item near its exact place or size, even if nothing is reported. Crowded strokes can squeeze it to nothing, and requests can take half of it.

`snap` fails only if the scale isn't positive, or a position or a size is beyond 2^40 pixels.

The proofs cover calls that return or fail. They don't rule out a panic, such as an overflow, or a loop that never ends. They assume the claims of Stet's own libraries. `stet prove --list-claims` lists this package's claims.

## What's only tested
The tests in tests/ check the rest, on chosen layouts and on random ones. The random layouts have borders, items that stick out of the root, and `max_shift`. The slow, plain models that they're compared with are in tests/models.
- There was no room for what's reported, as rule 4 in NOTES.md judges room. That's only tested for any request, and for strokes that can't all have their nearest widths. One thickness or one request is compared with trying every arrangement of small layouts. Among several, a plain model checks that there's no room while the other strokes, and the requests that were met, keep the sizes that they got.
- Nothing outside a panel or a sheet changes with its contents. Scrolling a sheet moves what's on it as one and changes nothing else.
- Strokes in a panel or on a sheet get their width if there's room, and each share of a split request takes the closest size that fits.
- A sheet's far edge takes its rows' drift, while its headings and footer keep their sizes to within a pixel.
- A square takes the closest size that fits, or its outer side's if it's split, and it settles on one size with the requests that it's linked to.
- Requests leave a square's sides within a pixel of their exact sizes. It's proved that a side's limits are exact, and that the requests in a group keep to the limits that they're given. Giving each side its limits, and telling whether its square is left alone, are only tested.
- Room is given out in the order that NOTES.md has. That impossible requests cost a later one nothing is tested with one other request in play. Among several, they occasionally do.
- The right requests are left alone, and they move nothing.
- What's inside equal rows moves with them, in lists with gaps, separators and several sections, and in columns side by side wherever a plain model finds room.
- Requests leave every item and gap half of its whole pixels.
- With no strokes or requests, every edge goes to its nearest pixel.
- Fractions are in lowest terms, and fail with `overflow` only when an answer doesn't fit.
- The time for a list grows in step with its rows. test/lists.stet compares lists of 5,000 and 50,000, and 1,000 panels with 10,000. test/icons.stet does the same for square icons, and times 10,000 with borders in random styles.
- `snap` returns, and doesn't panic on valid input. It's run on up to 300,000 items.

## What's checked at run time
Use an id only with the layout that it came from. An id that's beyond a layout's items panics. One from another layout that happens to be in range isn't noticed.
