// README.md's first example: three bordered cards in a window of 120 by 30 units.
import pixelsnap { Fraction, Layout, Rect, root }

fn main() {
  var layout = Layout(Rect(0, 0, 120, 30))

  // Each card is 100/3 units wide. A child's x and y are measured from its parent's corner.
  cards = [15, 130, 245].map(x => layout.add(root, Rect(x, 15, 100, 60, over: 3)))
  for card in cards { _ = layout.add_border(card, Fraction(1)) }
  _ = layout.request_equal(cards, :width)

  snapped = layout.snap(Fraction(5, 4))
  for card in cards { Console.print("{snapped.rect(card)}") }
  Console.print("Strokes that lack room: {snapped.lacking_room.size}")
  Console.print("Requests that weren't met: {snapped.unmet_requests.size}")
}
