# Notes
README.md explains strokes, requests, groups and shares, and which requests are linked or left alone.

## Rules that must always hold
Each dimension has its own groups. A nested panel is in the group around it as well as its own, but its contents aren't, and nor is a nested sheet. Asking for a square is a request for equal sizes like any other.

1. No cracks and no swaps: edges of one group that coincided still coincide, and no two swap order, even those of unrelated items. So a child that was inside its parent stays inside, unless it's a sheet.
2. Strokes of equal width come out equal and at least a pixel wide, whichever groups they're in, or I'm told that they lack room.
3. My request is listed exactly when its items' sizes differ, or for a square, when its item's width and height do.
4. I'm not told that strokes of one thickness, or a request that wasn't left alone, failed if there was room for them. Room is judged with the other strokes, and the requests that were met, at the sizes that they got, and a request that would break rule 6, 7 or 8 lacks room. If every stroke outside the panels and sheets can have its nearest width at once, they all get it. Inside one, room is judged only at the width that was settled outside. A split request is judged share by share, and a share that has to follow another only at the size that the other got.
5. The layout still fills its window: the root's edges go to their nearest pixels.
6. Asking for equal sizes never hides or crushes something else. Whatever shows without my requests still shows with them. Every item, and every gap between neighboring edges of a group, keeps at least half of its whole pixels, unless the strokes took them.
7. A request may move a panel, but never changes the size that it has with no requests.
8. Requests, even those that came before the square, leave each side of an item that I asked to be square within a pixel of its exact size, unless that side is further off without them or its square is left alone. Each side is judged by itself, so if strokes have squeezed just one, the other keeps its size.
9. However a panel's or sheet's contents are laid out and marked in its dimension, nothing outside it moves or changes size.
10. Scrolling a sheet, by changing its offset, moves it and everything on it by the same whole number of pixels, and changes no size and no report.

## Other rules
Edges:
- Room is what a group's pinned edges allow: both of the root's or a panel's, and a sheet's start. Every other edge may move, as far as `max_shift` lets it, so a small parent can grow to hold its strokes.
- Edges that were apart may come to coincide, so a gap of under a pixel may close.
- Halves round up, to the right and down, on both sides of zero.
- Thicknesses and sizes are rounded down to 1/65,536 of a pixel before they're given a width, compared or averaged. So a stroke that's less than that over a whole width doesn't round up.

Strokes:
- Every stroke is given one pixel before any is given two. If they can't all have one, those that can by a nudge do. A nudge moves no edge by more than a pixel. Then, thinnest first, each is held between its thickness rounded down and rounded up. Only then is each thickness given one width, in the same order, so a thin stroke doesn't round up at a thick one's expense.
- The strokes of one thickness that are outside every panel and sheet take the nearest whole width, or round the other way if only that fits them all. If neither fits, the width is the nearest.
- If the width doesn't fit all of a group's strokes, they're nudged from left to right and top to bottom. Those that are reported may be too thin, too thick or invisible.
- A stroke with no thickness stays invisible, since its edges coincide, and is reported.
- A border's sides overlap at the corners, and stick out if they're thicker than their item.

Requests:
- A request for one item's width, or its height, moves nothing. Once it also names something in a panel, that item is a share and takes its rounded size. That's a change to the outside item's marks, and doesn't break rule 9.
- Requests get room in the order that they were made, except that linked ones are first tried as one. Those that were refused are tried again at the end, so a later request can take room that was freed in between.
- A request may change its size by a pixel, once, to make room for another. Only the latest one that's in the way is asked, and not if it got its own room that way.
- An unmarked item is as flexible as a gap. Where equal items drift, the largest spaces take most of the error. On a sheet, whatever drift the gaps between them can't take moves all that follows them and the far edge instead, unless they're inside another requested item.
- On a sheet, an item that spans more than two requested items, one after another, isn't a heading, and grows or shrinks with them.
- What's inside a matching item moves with it, to within a pixel and a half plus their changes of size, if the strokes and the requests that were met leave room for all of it to. Equal rows beside it move to make that room.
