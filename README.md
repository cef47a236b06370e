# pixelsnap
Rounds a nested fractional layout to device pixels at any scale, keeping shared edges shared, thin borders visible and matching items equal where possible.

It gathers the edges that coincide, fixes the strokes' widths, then gives matching items one size, and pushes the leftover error into the gaps. At a scale of 1.25:

    Each edge rounded by itself              Snapped
    ###############..##############          ###############.###############
    ###############..##############          #.............#.#.............#
    ##............#..#............#          #.............#.#.............#
    ##............#..#............#          #.............#.#.............#
    ###############..##############          ###############.###############

## Using it
Add it to your project with `stet add PATH/TO/THIS/FOLDER ui/pixelsnap`.

```stet
import ui/pixelsnap { Fraction, Layout, Rect, root }

fn main() {
  var layout = Layout(Rect(0, 0, 120, 30))

  // Three cards, each 100/3 units wide. A child's x and y are measured from its parent's corner.
  cards = [15, 130, 245].map(x => layout.add(root, Rect(x, 15, 100, 60, over: 3)))
  for card in cards { _ = layout.add_border(card, Fraction(1)) }
  same_width = layout.request_equal(cards, :width)

  snapped = layout.snap(Fraction(5, 4))
  for card in cards { Console.print("{snapped.rect(card)}") }
  if snapped.unmet_requests.has(same_width) { Log.line("the cards' widths differ") }
  for stroke in snapped.lacking_room { Log.line("item {Int(stroke.item)} lacks room") }
}
```
This prints three rectangles that are 42 pixels wide. demo/main.stet draws a longer version of the picture above.

| Call | What it does |
|-|-|
| `Fraction(5, 4)` | Makes an exact fraction, which has `plus`, `minus`, `times`, `divided_by` and `is_less_than`. |
| `Rect(x, y, width, height, over: 3)` | Makes a rectangle from numbers with one denominator. `Rect { x, y, width, height }` takes any four fractions. |
| `Layout(rect)` | Starts a layout with its `root`, whose edges go to their nearest pixels and stay there. |
| `layout.add(parent, rect)` | Adds a child and returns its id. It may overlap others, or stick out of its parent. |
| `layout.mark_stroke(item, :height)` | Marks a line, and says which dimension is its thickness. |
| `layout.add_border(item, thickness)` | Adds four strokes just inside an item, and returns their ids. |
| `layout.request_equal(items, :width)` | Asks for one width or one height, and returns the request's id. |
| `layout.snap(scale)` | Returns `rects`, which are measured from the device's origin, `lacking_room` and `unmet_requests`. |

- **Rounding adds up.** Forty equal rows of 22.5 pixels end 20 pixels from their exact place, and their contents move with them. If you'd rather have the request reported, pass `max_shift: 2` to `snap`, and no edge will be more than two pixels from its nearest one.
- **Failures.** A negative size, a scale that isn't positive, and a position or a size beyond 2^40 pixels fail with a `LayoutError`. A zero denominator, or a fraction whose parts outgrow 64 bits, fails with a `FractionError`. Use an id only with the layout that it came from.
- **Speed.** A table of 360 items takes about a millisecond, and one of 18,000 takes 0.1 to 0.5 s. The time grows with the square of the size where thousands of marks press on each other.

NOTES.md has the rules for who gets room when there isn't enough.

## What's proved
These hold of every result that `snap` returns:
- A stroke that isn't reported is at least a pixel thick, and exactly as thick as every other unreported stroke of the same exact thickness, whether upright or level.
- A request is listed exactly when its items' sizes differ.
- Edges that coincided still coincide and no two swap order, so a child that was inside its parent stays inside. This proof rests on one check, which runs on every call: that the solver's pixels are in order. If they weren't, `snap` would panic.

## What's only tested
- That there was no room for what's reported. For one thickness or one request, this is compared with trying every arrangement of small layouts. Several are settled one after another, so a combination that fits can be missed.
- That the root stays put, that `max_shift` is kept, that requests crush nothing, and that with no marks every edge goes to its nearest pixel.
- The arithmetic on fractions, and the calls that build a layout and record its marks.
- That `snap` returns, and doesn't fail or panic on valid input. It's run on up to 250,000 items.
