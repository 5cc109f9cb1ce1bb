# Reviews

## 2027-01-07, at 1475056
**No bug was found.**

### What was tried
All of it ran in optimized programs that import the package, with models written for this review.
- 20,000 random sessions with every call, rings of 1 to 20,000 bytes, odd formats and alignments,
  cut regions, empty parts, tied deadlines and changing limits. Each refusal, command, announcement
  and `missing` list was right, the card had the right bytes, and every session drained.
- 300 sessions with rings of up to 9 MiB, batches shared among the cores and a card that lags.
- Overlaps among up to 221,000 assets in one buffer, against an owner for each byte, both across
  1 GiB boundaries and at the largest offset.
- A million assets with each of six patterns of ids, buffers and deadlines, which took about 1 s each.
- The demo, the open-world and limits benchmarks, and README's 12 late frames, which are as it says.

### For the owner to decide
Each of these is a gap that README.md or NOTES.md names. Each was seen, and could hurt a user.
1. **Easing off can be refused for as long as streaming goes on.** With a 1 MiB allowance and two
   4096-wide RGBA8 images always on their way, `set_limits(8192, 100)` was refused in all of 1,000
   frames. A refusal changes nothing, so the old limits stay, and `add` keeps accepting such rows. The
   engine has to ask again with the refusal's pitch. This is the open question in NOTES.md.
2. **The last cancel's fence doesn't make a shared image safe.** With one tile staged and another
   waiting, canceling them in that order gives fences 1 and then 0, and `is_idle` is true. An engine
   that trusts either of the last two would destroy the image while the card is writing to it.
3. **Replacing a canceled image in the examples' order of calls panics.** Stage a 64 x 64 image, cancel
   it, add a 128 x 128 one to the same surface, and call `card.create` straight after `add`.
   `card.run` panics with "an image was replaced while a copy to it was queued". Nothing is refused
   first, so it's up to the engine to wait for `cancel`'s fence.
4. **A tile with the wrong size for its atlas wipes the tiles that have arrived.** Announce a tile of
   a 64 x 64 image, and then add one that calls that surface 128 x 64. It would be refused while the
   first was on its way, but now it's accepted, and `card.create` silently replaces the image.
5. **Data that's due can be late behind the background.** With the first example's options and a card
   that copies 512 KiB a frame, a 1 KiB asset is 12 frames late. One that's added after the
   background has spent its frame's allowance waits for the next frame.
6. **A bad rectangle can panic before `add` refuses it.** `Region.size` panics for a width of -4, and
   the atlas example calls it before `add`. Call `Region.fault` first on tiles that come from a file.

One case is slower than README's times for square tiles suggest. Adding 65,527 shuffled strips, one
texel high and of random widths, to a 16384 x 16384 image takes 0.6 s, and 262,000 take 5 s.
