# Reviews

## 2027-01-07, at 1475056
**No bug was found.**

### What was tried
All of it ran in optimized programs that import the package, with models written for this review.
- 20,000 random sessions with every call, rings of 1 to 20,000 bytes, odd formats and alignments,
  cut regions, empty parts, tied deadlines and changing limits. Each refusal, command, announcement
  and `missing` list was right, the card had the right bytes, and every session drained.
- 300 sessions with rings of up to 9 MiB, batches shared among the cores and a card that lags.
- Overlaps among up to 221,000 assets in one buffer, against an owner for each byte, both across
  1 GiB boundaries and at the largest offset.
- A million assets with each of six patterns of ids, buffers and deadlines, which took about 1 s each.
- The demo, the open-world and limits benchmarks, and README's 12 late frames, which are as it says.

### For the owner to decide
Each of these is a gap that README.md or NOTES.md names. Each was seen, and could hurt a user.
1. **Easing off can be refused for as long as streaming goes on.** With a 1 MiB allowance and two
   4096-wide RGBA8 images always on their way, `set_limits(8192, 100)` was refused in all of 1,000
   frames. A refusal changes nothing, so the old limits stay, and `add` keeps accepting such rows. The
   engine has to ask again with the refusal's pitch. This is the open question in NOTES.md.
2. **The last cancel's fence doesn't make a shared image safe.** With one tile staged and another
   waiting, canceling them in that order gives fences 1 and then 0, and `is_idle` is true. An engine
   that trusts either of the last two would destroy the image while the card is writing to it.
3. **Replacing a canceled image in the examples' order of calls panics.** Stage a 64 x 64 image, cancel
   it, add a 128 x 128 one to the same surface, and call `card.create` straight after `add`.
   `card.run` panics with "an image was replaced while a copy to it was queued". Nothing is refused
   first, so it's up to the engine to wait for `cancel`'s fence.
4. **A tile with the wrong size for its atlas wipes the tiles that have arrived.** Announce a tile of
   a 64 x 64 image, and then add one that calls that surface 128 x 64. It would be refused while the
   first was on its way, but now it's accepted, and `card.create` silently replaces the image.
5. **Data that's due can be late behind the background.** With the first example's options and a card
   that copies 512 KiB a frame, a 1 KiB asset is 12 frames late. One that's added after the
   background has spent its frame's allowance waits for the next frame.
6. **A bad rectangle can panic before `add` refuses it.** `Region.size` panics for a width of -4, and
   the atlas example calls it before `add`. Call `Region.fault` first on tiles that come from a file.

One case is slower than README's times for square tiles suggest. Adding 65,527 shuffled strips, one
texel high and of random widths, to a 16384 x 16384 image takes 0.6 s, and 262,000 take 5 s.

## 2027-01-07, at 36a8b57
**No bug was found.** This review looked where the one above didn't.

### What was tried
All of it ran in programs that import the package.
- 20,000 random sessions that check `cancel`'s fence against every command that the card hasn't
  finished, and replace shared images as README.md says to. They also check that multiples of 4 stay
  so as the limits change, and that a copy of a streamer gives the same batches and ring.
- 3,000 sets of mip chains from `Asset.texture`, with six layers and odd formats and sizes, against
  sizes worked out separately.
- Sizes past 32 bits: a 4.5 GiB ring, with a buffer and an image about as large, and a region cut
  from the far corner of such a picture.
- 50 million hand-made commands with wild numbers. The card refused or ran each without a panic.
- README's recipe in "Choosing the reserve", with 3,000 random cards. The due asset was never late.
- 32 streamers shared among the cores, and a development build, whose sessions agree with the
  optimized one's. A program also builds for WASI, but that wasn't run.
- 40 million assets over 2 million frames, with cancels and reschedules. None was lost, and the peak
  memory was the same as for 100,000 frames.
- Times for 400,000 batches in one `collect`, an asset of 400,000 parts, and atlases packed in
  shelves, in nested frames and by random cuts. The slowest was adding 518,602 shuffled glyphs, in 1.1 s.

### For the owner to decide
Each of these is a gap that README.md or NOTES.md names. Each was seen, and could hurt a user.
1. **Following README's advice on a refused allowance can stop the background for good.** With a
   1 MiB allowance, add a 4096 x 64 RGBA8 image and then a 100-byte range, both in the background.
   `set_limits(8192, 100)` is refused with a pitch of 16,384, so "use that pitch as the allowance for
   now". Add 64 bytes that are due in each frame, and the row never fits in what's left. In 10,000
   frames neither asset had a byte staged, though over 99% of the allowance went unused, and 8192 was
   refused every time. Without the 64 bytes, both arrive. Rule 6 allows this, but the advice doesn't
   say to add a frame's due data to the pitch. It bears on the open question in NOTES.md.
2. **The reserve needs an alignment for each command, and not just one.** README.md says to "allow a
   row and the alignments more than a frame needs". Take 100 due images of 64 x 1 RGBA8, which are
   25,600 bytes, and a reserve of that plus 256 for a row and 772 for the three alignments. With the
   rest of the ring full, only 52 are staged. In 20,000 random frames, a reserve that counted the
   alignments once was short in 2,683, and one with 512 bytes for each image never was.
3. **One large overdue asset holds up every later frame's data.** With a 1 MiB allowance, add 64 MiB
   for frame 0 and then 64 bytes for frame 1. The small one arrives in frame 64, even if the card
   takes no time. To avoid it, the engine has to `reschedule` the large one once it's late.

One case is slow, though an engine is unlikely to meet it. With 400,000 assets waiting, moving one
between two due frames and calling `missing`, 400,000 times with no `stage` between, takes 85 s in all.
