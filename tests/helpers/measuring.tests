// Reads sizes from a snapped layout.
import pixelsnap { ItemId, Snapped }

pub fn widths(snapped: Snapped, items: [ItemId]) -> List<Int> {
  items.map(item => snapped.rect(item).width)
}

pub fn heights(snapped: Snapped, items: [ItemId]) -> List<Int> {
  items.map(item => snapped.rect(item).height)
}

pub fn sizes(snapped: Snapped, items: [ItemId]) -> List<(Int, Int)> {
  items.map(item => (snapped.rect(item).width, snapped.rect(item).height))
}
