# Notes

## Open questions about the spec
- **What is "room"?** The spec doesn't say what may give way. Here the root's four edges go to their nearest pixels and stay there, and everything else may move.
- **Does order hold between unrelated items?** "No two edges swap order" is taken at its word: it covers every pair of edges on an axis, wherever they are in the tree. Edges that were apart may come to coincide.

## Rules that must always hold
1. No cracks: edges that coincided still coincide.
2. No two edges swap order, so a child that was inside its parent stays inside.
3. Strokes of equal width come out equal and at least a pixel wide, or I'm told that they lack room.
4. Items that I asked to be the same size are the same size, or my request is listed.
5. I'm not told that a stroke or a request failed when there was room for it.
6. The layout still fills its window: the root's edges go to their nearest pixels.
