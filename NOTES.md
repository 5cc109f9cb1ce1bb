# Notes

## Open questions about the spec
- **May data for the current frame go over the allowance?** Here it may not, since the allowance is
  what keeps a frame from stuttering. An asset that doesn't fit is late.
- **What if two uploads go to the same place?** Deadlines could reorder them, and leave a mixture of
  both on the card. Here the second is refused until the first has been announced or canceled.

## Rules that must always hold
1. Space in the ring is never reused before its fence has passed.
2. Data needed for the current frame goes ahead of background uploads.
3. An asset is announced only when every byte has arrived at the right place.
4. No frame stages more than its allowance.
5. Every copy command has whole rows, and is aligned as the card requires.
6. Every asset that was accepted is announced exactly once, unless it's canceled or the card stops.
