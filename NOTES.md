# Notes

## Open questions about the spec
None.

## Rules that must always hold
1. Space in the ring is never reused before its fence has passed.
2. Data needed for the current frame goes ahead of background uploads.
3. An asset is announced only when every byte has arrived at the right place. For a region, every
   block of its rectangle then holds the matching block of its source.
4. However many batches a frame has, together they keep within the limits that it began with, and
   those that aren't due leave the reserve free.
5. Every copy command has whole rows, and is aligned as the card requires.
6. Every asset that was accepted is announced exactly once, unless it's canceled or the card stops.
   While the card keeps working, an asset may be held up for good only if more urgent data keeps
   leaving too little of the frame's limits, or of the ring, for the next row in turn.
7. Once `cancel`'s fence has passed, no batch that was staged before the cancel writes to the asset's
   destinations.
8. An asset is never staged under the same fence as one with a later deadline, unless both are due.
9. Uploading a region changes no byte of the image outside its rectangle, and making room for one
   never changes an image that's already on the card.
10. An asset's id and destinations are taken until it's announced or canceled, so no two parts that
    are on their way go to the same block or byte. A whole image takes all of its blocks, and a region
    only those of its rectangle. Parts that give one surface different formats or sizes overlap,
    wherever their rectangles are.
11. Changing the limits never makes a row be sent twice.
12. Neither limit is ever 0, and the allowance is never lowered below a padded row that isn't staged
    yet. Such a change is refused for the first of these faults: an allowance of 0, a limit of 0
    commands, or such a row. The refusal gives the largest such row, which is the least allowance that
    would be accepted, and may name any asset that has one of that size. Rows that are staged don't
    count, even if their asset isn't announced or has smaller rows left, so the change can be tried
    again once the large rows are staged or their assets are canceled.
13. No order of calls lets an image be replaced while a copy to it is unfinished.
14. Asking a region for its size never stops the program.

## Other rules
### Order and frames
- Assets with equal deadlines go in the order that they were added, even after `reschedule`.
- The order is strict. If the next row in turn doesn't fit, staging stops there, even if a later one
  would fit.
- An asset's batch goes by the deadline that it has when the batch is staged, so `reschedule` changes
  no batch.
- Allowance that a frame doesn't use isn't carried over.
- A frame's number may repeat or skip ahead, but `stage` fails if it goes back, and begins no frame.
- After the allowance is raised, `add` may accept a row that's too large for the frame that has begun.
  It then waits for the next frame, as do the rows behind it.
- An asset with no bytes is announced like any other, if need be by a batch with no commands. It
  counts against neither of a frame's limits.

### Adding assets
- The rows of an image or a region are never split, and a region's are only as wide as its rectangle.
  A padded row that's larger than `frame_allowance`, or than `ring_size` less `reserve`, is refused.
- A rectangle has to lie inside its picture by texels, so it can't take the spare texels of the
  picture's last blocks. Where it ends partway through a block, that whole block is copied.
- If an asset has several faults, an id that's in use is the one reported. Otherwise its parts are
  judged in order, a part's rectangle before its row or its bytes, and overlaps last. Any rectangle
  that breaks the rules is a `bad_rectangle`, even one with a negative or huge number.
- If a range overlaps several assets, `overlaps` names the one that holds the last of the shared bytes.
  If an image or a region does, it may name any of them.
- Assets on their way are numbered with 32 bits, which would take hundreds of gigabytes to use up.

### Commands, fences and canceling
- A command's `first_row` counts the image's rows of blocks, and not the region's.
- The bytes in a row's padding are arbitrary.
- Fences count up from 1. Passing `collect` an older fence than before does nothing.
- Announcing or canceling an asset hands it back, so the caller chooses when its memory is freed.
- Canceling doesn't undo the rows that were staged, so the destination may be left partly written.
- `cancel`'s fence covers the asset's own rows, and those of every asset that was canceled before it
  was added, wherever they went. So it may be later than it has to be, or may have passed already.

### Making room on the card
- The card judges the parts in order, each as if those before it had been made.
- A copy is unfinished from when its batch is submitted until the card has read its last byte, counting
  padding. So an image can sometimes be replaced before the fence that `still_copying` named has passed.
- A region whose surface has another image is refused as `other_image`, even if a copy is unfinished.
