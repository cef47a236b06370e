# Notes

## Rules that must always hold
In each dimension, the contents of a panel or a sheet are one group with its own two edges, and the items outside them all are another. A nested panel is in the group around it too, but its contents aren't, and nor is a nested sheet. Asking for a square is a request for equal sizes like any other.

1. No cracks: edges of one group that coincided still coincide.
2. No two edges of one group swap order, even those of unrelated items, so a child that was inside its parent stays inside, unless it's a sheet.
3. Strokes of equal width come out equal and at least a pixel wide, whichever groups they're in, or I'm told that they lack room.
4. My request is listed exactly when its items' sizes differ, or for a square, when its item's width and height do.
5. I'm not told that strokes of one thickness, or a request that wasn't left alone, failed if there was room for them. Room is judged with the other strokes, and the requests that were met, at the sizes that they got, and a request has to keep to rules 7, 8, 11 and 12. If every stroke outside the panels and sheets can have its nearest width at once, they all get it. Inside one, room is judged only at the width that was settled outside. A split request is judged share by share, and a split square's inner share only at the size that its outer one got.
6. The layout still fills its window: the root's edges go to their nearest pixels.
7. Asking for equal sizes never crushes something else. Every item, and every gap between neighboring edges of a group, keeps at least half of its whole pixels, unless the strokes took them.
8. Asking for equal sizes never hides an item: whatever shows without my requests still shows with them. A request that can't be met that way lacks room.
9. However a panel's or sheet's contents are laid out and marked in its dimension, nothing outside it moves or changes size.
10. Scrolling a sheet, by changing its offset, moves it and everything on it by the same whole number of pixels, and changes no size and no report.
11. A request may move a panel, but never changes the size that it has with no requests.
12. Requests leave each side of an item that I asked to be square within a pixel of its exact size, unless that side is further off without them or its square is left alone. Each side is judged by itself, so if strokes have squeezed just one, the other keeps its size. A request that can't be met that way lacks room, even if it came before the square.

## Other rules
- An item's contents are all its descendants, its border included. In a dimension that it isn't marked in, it and they are ordinary. An item with both marks is a sheet, and the root can't have either.
- A panel is snapped with the items around it, as if it were empty. A sheet takes no part in that, and counts among its own contents. It starts at its parent's snapped start, plus its own offset rounded to the nearest pixel.
- Contents are measured from the snapped start of their nearest panel or sheet. With no strokes or requests, each edge goes to the pixel nearest its offset from there, but stops at a panel's far edge rather than cross it from either side. `max_shift` is measured from those places, for a sheet's far edge too.
- Room is what a group's pinned edges allow: both of the root's or a panel's, and a sheet's start. Every other edge may move, so a small parent can grow to hold its strokes, and there's no limit on a shift unless the caller gives `max_shift`.
- Since order holds between unrelated items, a mark in one part of a group can move an edge in another, and rows that scroll past the root's edge can't drift across it unless they're on a sheet. Edges that were apart may come to coincide.
- Thicknesses and requests are settled one after another, with no search of combinations of sizes.
- Halves round up, to the right and down, on both sides of zero.
- Thicknesses and sizes are rounded down to 1/65,536 of a pixel before they're given a width or compared. So a stroke that's less than that over a whole width doesn't round up.
- Every stroke is given one pixel before any is given two. If they can't all have one, those that can by a nudge do. Then, thinnest first, each is held between its thickness rounded down and rounded up. Only then is each thickness given one width, in the same order, so a thin stroke doesn't round up at a thick one's expense.
- The strokes of one thickness that are outside every panel and sheet take the nearest whole width, or round the other way if only that fits them all. If there are none, or neither fits, the width is the nearest. Those inside are given the same width, and never round the other way to fit.
- If the width doesn't fit all of a group's strokes, those that can get it by a nudge of a pixel do, from left to right and top to bottom. The rest are reported, and may be too thin, too thick or invisible. So one stroke that can't fit may get others of its thickness in its group reported.
- A stroke with no thickness stays invisible, since its edges coincide, and is reported.
- A border's sides overlap at the corners, and stick out if they're thicker than their item.
- A request that names items in several groups is split. Each group's share is a request of its own there, even if it has one item or they're equal already.
- A request for one item's width, or its height, moves nothing. Once it also names something in a panel, that item is a share and takes its rounded size. That's a change to the outside item's marks, and doesn't break rule 9.
- A square is split if its item's nearest panel or sheet isn't the same one in both dimensions. The outer share is the dimension whose frame is further out, and it's like any share of one item, whatever the other dimension is. The inner share takes its turn in its own group, and gets the size that the outer one got, or else is refused. It counts as tied to all that the outer one is tied to, even by later requests, so only it can be left alone.
- Requests in one group are linked when they share an item, or have items with the same two edges in that dimension. A square links those on its width with those on its height. Taken in the order that they were made, a request is left alone if it would tie together items whose exact sizes are over a device pixel apart, by itself or through earlier requests that weren't left alone, whether or not those found room. It then moves nothing, and is listed if its items' sizes differ.
- A request takes the size that fits and is closest to its items' mean, rounded. For a square, that's the mean of the width and the height, even if they'd have been equal anyway.
- Requests get room in the order that they were made, except that linked ones are first tried as one. Those that were refused are tried again at the end, so a later request can take room that was freed in between.
- A request may change its size by a pixel, once, to make room for another. Only the latest one that's in the way is asked, and not if it got its own room that way.
- An unmarked item is as flexible as a gap, and crowded strokes may squeeze it with no report. Where equal items drift, the largest spaces take most of the error. On a sheet, whatever drift the gaps between them can't take moves all that follows them and the far edge instead, unless they're inside another requested item.
- With no limit on shifts, a heading or footer above, between or below a sheet's equal rows keeps its size to within a pixel, whether the rows touch or not, unless it's inside a requested item. An item that spans more than two requested items, one after another, grows or shrinks with them instead.
- What's inside a matching item moves with it, to within a pixel and a half plus their changes of size, if the strokes and the requests that were met leave room for all of it to. Equal rows beside it move to make that room.
- An item that's under a pixel, and isn't a stroke, may come out with no size if it has none without the requests. A gap of under a pixel may close.
- The time to snap a plain list of equal rows, with or without gaps, overlaps, lines and labels, grows about in step with the number of rows, and 50,000 take a couple of seconds at most, on a sheet or not. So do 10,000 small panels, and 10,000 rows with a square icon in each, whether or not the icons have borders, touch, share an x or can all be square.
