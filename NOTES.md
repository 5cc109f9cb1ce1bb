# Notes

## Open questions about the spec
None.

## Rules that must always hold
1. Space in the ring is never reused before its fence has passed.
2. Data needed for the current frame goes ahead of background uploads.
3. An asset is announced only when every byte has arrived at the right place.
4. However many batches a frame has, together they keep within the limits that it began with, and
   those that aren't due leave the reserve free.
5. Every copy command has whole rows, and is aligned as the card requires.
6. Every asset that was accepted is announced exactly once, unless it's canceled or the card stops.
   While the card keeps working, an asset may be held up for good only if more urgent data keeps
   leaving too little of the frame's limits, or of the ring, for the next row in turn.
7. Once `cancel`'s fence has passed, no batch that was staged before the cancel writes to the asset's
   destinations.
8. An asset is never staged under the same fence as one with a later deadline, unless both are due.
9. Uploading a region changes no byte of the image outside its rectangle.
10. An asset is announced only when every block of its rectangles holds the matching block of its
    source.
11. No two unannounced parts go to the same block.
12. Changing the limits never makes a row be sent twice.
13. Making room for a region never changes an image that's already on the card.
14. No order of calls lets an image be replaced while a copy to it is unfinished.
15. Asking a region for its size never stops the program.
16. The allowance is never lowered below a padded row that's still waiting. Such a change is refused,
    and can be tried again once those rows are staged or their assets are canceled.

## Other rules
- An asset is due once the frame being staged has reached its deadline. Until then it can't use the
  reserve, though it still goes ahead of later deadlines and the background.
- An asset's batch goes by the deadline that it has when the batch is staged, so `reschedule` changes
  no batch. An asset with no bytes is batched by its deadline too.
- Overdue assets go before those that are due now. Equal deadlines go in the order that the assets
  were added, even after `reschedule`.
- Data that's due goes ahead of every row that isn't staged yet, but can't overtake batches that the
  card already has.
- The order is strict. If the most urgent row doesn't fit, staging stops there, even if a less urgent
  one would fit.
- The allowance is hard, even for data that's due. An asset that doesn't fit is late, and `missing`
  lists it.
- An asset that's added after its frame's allowance is spent waits for the next frame. Allowance
  that's unused isn't carried over, and gaps between commands don't count against it.
- A frame's number may repeat or skip ahead, but `stage` fails if it goes back, and begins no frame.
- A frame begins the first time that it's staged, even if that gives no batch. It takes the limits
  that were set last, and keeps them. The options and `add` go by new limits at once, so an accepted
  row may be too large for the frame that has begun. It then waits for the next, as do those behind it.
- A change of limits is refused if either is 0, or if a padded row that isn't staged yet is larger
  than the new allowance. The first of those faults is reported, with the allowance before the commands.
  Rows that are staged don't count, even if their asset isn't announced or has smaller rows left.
- That refusal gives the largest such row, which is the least allowance that would be accepted. If
  several assets have a row of that size, it may name any of them.
- The rows of an image or a region are never split, and a region's are only as wide as its rectangle.
  A padded row that's larger than `frame_allowance`, or than `ring_size` less `reserve`, is refused. A
  buffer may be split at any byte.
- Any rectangle that breaks the rules is refused as `bad_rectangle`, even one with a negative or huge
  number. That comes before the same part's row or bytes are judged.
- A rectangle has to lie inside its picture by texels, so it can't take the spare texels of the
  picture's last blocks. Where it ends partway through a block, that whole block is copied.
- A command's `first_row` counts the image's rows of blocks, and not the region's.
- The bytes in a row's padding are arbitrary.
- An asset's id and destinations are taken until it's announced or canceled, so a second upload to the
  same place is refused. Announcing or canceling it hands the asset back, so the caller chooses when
  its memory is freed.
- A whole image takes all of its blocks, and a region only those of its rectangle. Parts that give one
  surface different formats or sizes overlap, wherever their rectangles are.
- If an asset has several faults, an id that's in use is the one reported. If a range overlaps several
  assets, `overlaps` names the one that holds the last of the shared bytes. If an image or a region
  does, it may name any of them.
- Assets on their way are numbered with 32 bits, which would take hundreds of gigabytes to use up.
- An asset with no bytes is announced like any other, if need be by a batch with no commands. It
  counts against neither of a frame's limits.
- Fences count up from 1. Passing `collect` an older fence than before does nothing.
- Canceling doesn't undo the rows that were staged, so the destination may be left partly written.
- `cancel`'s fence covers the asset's own rows, and those of every asset that was canceled before it
  was added, wherever they went. So it may be later than it has to be, or may have passed already.
- The card judges the parts that it's asked to make room for in order, each as if those before it had
  been made. It reports the first fault, and then changes nothing for any part.
- A copy is unfinished from when its batch is submitted until the card has read its last byte, counting
  padding. So an image can sometimes be replaced before the fence that `still_copying` named has passed.
- A region whose surface has another image is refused as `other_image`, even if a copy is unfinished.
