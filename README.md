# staging
This package streams textures and meshes to a graphics card, so that a game can load scenery during
play without a stutter. Everything passes through one staging ring, which is a block of memory that the
card copies from, and that is used over and over.

You add assets, each with a deadline. In each frame, the streamer copies no more than its allowance of
bytes into the ring, pads texture rows as the card requires, and gives you batches of copy commands.
Each batch has a fence, which is a number that the card reports when it has finished that batch. The
streamer then reuses the space, and announces the assets that have arrived. A simulated card is
included.

Every user needs "Streaming an asset" and "Using it in an engine". After those, this page says what's
proved and what's only tested, and then has advice for special cases, the speed and a map of the code.
NOTES.md has the finer rules.

## Streaming an asset
Add the package to your program with `stet add PATH_TO_THIS_FOLDER engine/staging`.

```stet
import engine/staging { Options, Streamer }
import engine/staging/assets { Asset, Image, Surface, rgba8 }
import engine/staging/card { Card }

const mib = 1 << 20

fn main() {
  options = Options { ring_size: 8 * mib, frame_allowance: mib, reserve: mib, frame_commands: 1000 }
  var streamer = Streamer.new(options), card = Card.new(options.ring_size, options.alignments)

  image = Image { surface: Surface { texture: 1 }, format: rgba8, width: 1000, height: 1000 }
  cliff = Asset.texture(id: 7, bytes: List.filled(image.size(), u8(0x80)), base: image)
  streamer.add(cliff, :frame(5))  // Or :background, if no frame needs it yet.
  card.create(cliff.parts)  // After add, which fails if another asset is on its way there.

  for frame in 0..6 {
    while streamer.stage(frame) is some(batch) { card.submit(batch) }
    card.run(streamer.memory(), bandwidth: 2 * mib)
    for asset in streamer.collect(card.completed) {
      Console.print("asset {asset.id} is ready in frame {frame}")
    }
  }
}
```

This prints `asset 7 is ready in frame 3`, since the image is about four times the allowance. Every
frame has the same three steps.
1. Add the assets that the frame needs, and make room for them on the card.
2. Call `stage` until it returns none. **Give the card every batch, in order,** because a fence stands
   for all the batches up to it.
3. Give `collect` the last fence that the card has reported. It returns the assets that are ready.

If a surface may already have an image, `card.create` can fail too, so see "When the card makes no
room" below. demo/main.stet is a longer example, with a mesh, mip levels and a card that falls behind.
Build it with `stet build demo/main.stet -o tmp/demo`, and run `tmp/demo`.

## Using it in an engine
### Assets, calls and options
An asset is a list of parts, with their bytes end to end. A part is a whole image, a region of an image
or a range of a buffer (assets.stet). Images are split across frames by rows, and compressed ones by
rows of blocks. The commands are in commands.stet, and each one that goes to an image has the
`rectangle` of texels that it writes.

| Streamer's call | What it does |
|-|-|
| `add(asset, deadline)` | Queues an asset, or fails with a `Refusal` that says what's wrong with it. |
| `stage(frame)` | Copies the most urgent rows into the ring, and returns their batch. Call it until it returns none. |
| `memory()` | Returns the ring's bytes, which the commands' offsets refer to. |
| `collect(fence)` | Frees space up to the card's last fence, and returns the assets that are now ready. |
| `missing(frame)` | Lists the assets that are due by that frame and aren't ready. |
| `reschedule(id, deadline)` | Changes a deadline, without starting the upload again. |
| `cancel(id)` | Drops an asset, and says after which fence its destinations are safe to destroy or replace. For a region, that's just its rectangle. |
| `set_limits(frame_allowance, frame_commands)` | Changes both limits from the next frame to begin, or fails with a `LimitsRefusal` that says why, and changes nothing. |
| `is_idle()` | Says whether nothing is left to announce. The card may still be reading a canceled asset's rows, so let it finish the last batch before you drop the streamer. |

| Option | What it's for |
|-|-|
| `ring_size` | This is the ring's size in bytes. Allow for each frame that the card may lag by, and for the reserve. |
| `frame_allowance` | This is the most bytes to stage in a frame, counting the rows' padding. |
| `reserve` | This many bytes of the ring are kept for assets whose deadline has come. It also limits how long they wait for the card. See "Choosing the reserve" below. |
| `frame_commands` | This is the most commands in a frame. There's no limit by default, which is `Size.largest()`, so set one if you stream thousands of tiny assets. |
| `alignments` | These are the card's rules. By default, a row's pitch is a multiple of 256, an image's offset of 512, and a buffer's of 4. |

A frame's *limits* are its `frame_allowance` and its `frame_commands`. The *allowance* is just the bytes.

### Deadlines and batches
The earliest deadline goes first, and the background goes last. An asset is *due* once the frame being
staged has reached its deadline. Until then it can't use the reserve, though it still goes ahead of
later deadlines.

The limits hold even for data that's due. An asset that doesn't fit is late, and `missing` lists it, so
that you can draw something else in its place. One that's added after its frame's limits are spent waits
for the next frame, so add what a frame needs before its first `stage`.

**A large overdue asset holds up later frames' data, unless it's rescheduled.** With an allowance of
1 MiB, 64 MiB for frame 0 keeps 64 bytes for frame 1 waiting until frame 64, however fast the card is.
So once a large asset is late, `reschedule` it to a later frame or to the background.

A frame may have dozens of batches. The assets that are due, now or earlier, share one. Each later
deadline has its own, and so does the background, so that an asset doesn't wait for the less urgent
rows that are staged behind it. An engine may submit several batches together and report only the
last one's fence, but their assets are then announced together.

### Choosing the reserve
**To have room for a frame's due data,** however full the background has made the ring, add up:
- Its bytes, counting the rows' padding. Overdue data counts too.
- An alignment for **each part:** `image_offset` for each image, mip level or region, and
  `buffer_offset` for each range. A mesh has two ranges.
- Its largest padded row, once, since that much may be skipped at the end of the ring.

For 100 RGBA8 images of 64 x 1, that's 25,600 + 100 x 512 + 256, or 77,056 bytes.

Due data keeps its space until its fence is given to `collect`, even if it's canceled. So **add the same
sum for each earlier frame whose due data may not have been collected.** If two such frames can be
outstanding when you stage, that's three frames' sums. The frame's limits still apply, so they have to
allow its padded bytes, a command for each part, and one more for a part that the ring's end divides.

**To have it arrive in time,** you may need more. Data that's due can't overtake batches that the card
already has, so it can wait behind as many as `ring_size` less `reserve` bytes that weren't due. Work
out how much the card copies in the time that you can wait, take off the due data itself, and choose a
reserve that leaves no more of the ring than that. The price is that the rest of the ring limits how
fast everything else streams, and how large a row can be.

Take an 8 MiB ring, a 1 MiB allowance and a card that copies half of that in a frame. A small asset
is 12 frames late with a reserve of 1 MiB, and on time with 7 MiB. Each is a frame later if the asset
is asked for while the card is halfway through a batch. With 7 MiB and the asset's size, it's on time
then too.

### When the card makes no room
`card.create` can fail with a `RoomRefusal`. It reports the first part that's at fault, and changes
nothing for any part. **The streamer has accepted the asset by then, so cancel it before the next
`stage`.** Otherwise its rows would go in a batch that the card refuses.

| Refusal | Why | What to do after canceling |
|-|-|-|
| `other_image` | A region's surface has an image of another format or size. It names the surface. | Correct the region's image, and add it again. To reshape the atlas on purpose, first make room for the whole new image, which is all zeros. Wait until that's safe, as "Tiles of an atlas" explains below. |
| `still_copying` | A whole image would replace one that has an unfinished copy to it. It names the surface, and the fence of the last batch with such a copy. | Add the asset again once the card has reported that fence. |

```stet
import engine/staging { Options, Streamer }
import engine/staging/assets { Asset, Image, Surface, rgba8 }
import engine/staging/card { Card, RoomRefusal }

fn request(edit streamer: Streamer, edit card: Card, asset: Asset) {
  streamer.add(asset, :background)
  card.create(asset.parts) catch refusal {
    _ = streamer.cancel(asset.id)
    fail refusal
  }
}

fn sign(id: Int, side: Int) -> Asset {
  image = Image { surface: Surface { texture: 1 }, format: rgba8, width: side, height: side }
  Asset.texture(id, List.filled(image.size(), u8(0x80)), image)
}

fn main() {
  options = Options { ring_size: 1 << 20, frame_allowance: 1 << 20, reserve: 0 }
  var streamer = Streamer.new(options), card = Card.new(options.ring_size, options.alignments)
  request(edit streamer, edit card, sign(id: 1, side: 64))
  while streamer.stage(0) is some(batch) { card.submit(batch) }
  _ = streamer.cancel(1)

  larger = sign(id: 2, side: 128)
  request(edit streamer, edit card, larger) catch RoomRefusal.still_copying(unfinished) {
    // An engine would play its next frames in the meantime.
    Console.print("waiting for fence {unfinished.fence}")
    while card.completed < unfinished.fence { card.run(streamer.memory(), bandwidth: 4096) }
    request(edit streamer, edit card, larger)
  }

  while streamer.stage(1) is some(batch) { card.submit(batch) }
  card.run(streamer.memory(), bandwidth: 1 << 20)
  for asset in streamer.collect(card.completed) { Console.print("asset {asset.id} is ready") }
}
```

This prints `waiting for fence 1`, and then `asset 2 is ready`. The card knows only of the copies that
it has been given, so submit every batch that's staged before you make room.

## What's proved
These hold for any options, assets and order of calls. They're the claims in staging.stet,
card.stet and assets.stet.

**Space is never reused before its fence has passed.**
- Each command has bytes of the ring to itself, which were free before its batch was staged. They
  stay held and unchanged until `collect` is given that batch's fence or a later one.
- `collect` frees all the space up to the fence that it's given, and refuses a fence that's past the
  last batch's.

**Data for the current frame is staged first.**
- No asset's rows are staged while an asset with an earlier deadline is left waiting. If any waiting
  asset is due, the batch has rows only of assets that are due.
- An asset is never staged under the same fence as one with a later deadline, unless both are due.
  That includes an asset with no bytes.
- However many batches of assets that aren't due there are, they take none of the `reserve`.

**An asset is announced only when every byte has been sent to the right place.**
- Each command copies whole rows of a waiting asset, which no earlier batch has copied. When `stage`
  returns, the ring has those rows' bytes at the command's offset and pitch. For a region that's cut
  from a picture, they're the picture's matching blocks.
- A command to an image has the rectangle of just those rows. It never writes outside the image, or
  to a block outside its region.
- Every row of an announced asset was in such a command, in a batch up to the fence that `collect` was
  given.
- `cancel`'s fence covers every row of that asset that was staged, and is never past the last batch's.

**The limits are kept.**
- The batches of one frame never add up to more than the `frame_allowance` or `frame_commands` that
  the options had when that frame was first staged. Rows' padding counts, but gaps between commands
  don't.
- `set_limits` changes just those two options, and a refusal changes neither. It leaves the frame that
  has begun, the ring and every asset's progress alone, so it never makes a row be sent twice.
- Every command lies inside the ring, with the card's alignments.

**No asset is lost, and staging stops only when it has to.**
- `add` refuses an asset that has the wrong number of bytes, a rectangle that breaks the rules, or a
  row that's too large for the ring or the latest allowance. If the asset's sizes, rectangles and
  offsets are good, it can be refused only as `id_in_use` or `overlaps`. When those two are given is
  only tested.
- No waiting row is ever larger than the latest allowance. `set_limits` is refused only for a limit of
  0, or for an allowance below the largest waiting row, which it then names.
- An accepted asset stays until it's announced or canceled. `collect` announces, once, every asset
  that was wholly staged by its fence.
- A batch takes all that's due, or if nothing is, all that has the earliest deadline. `stage` stops
  short of that only when the most urgent asset's next row is held up.
- A row is held up only if it's over what's left of the frame's limits, or the ring is nearly full.
  Nearly full means that the free space it may use is less than two such rows and an alignment.
- If anything is waiting and every batch has been collected, a frame's first `stage` returns a batch.
- Each batch has a command or finishes an asset, so calling `stage` until it returns none comes to an end.

**None of this promises that a deadline is met.** Data that's due still waits for the frame's limits
and for the batches that the card already has, and a steady flow of it can hold up the background for
good.

**Making room on the simulated card loses nothing by accident.**
- An image keeps its shape and its bytes, unless one of the parts is a whole image of another shape for
  that surface. So regions alone never change one. A refusal changes nothing at all.
- An image is never replaced while a copy to it is unfinished.

**Asking a region or a part for its size never panics.** A region's is 0 just when it breaks the rules.

The streamer's proofs stop at the commands and the ring's bytes. They trust the card to run the batches
in order and to report its fences truly, and you to give it every batch. Except for sizes, the proofs
are about calls that return, and don't rule out a panic or a call that never ends.

## What's only tested
Tests check each of these, but nothing proves them.
- **Two assets on their way never go to the same place,** and `overlaps` is only reported when they
  would. So it's tested, and not proved, that no other asset writes over one that has arrived. One
  piece is proved, in tile_trees.stet: an image's tree of rectangles keeps just those that it's given,
  and finds one that's in the way whenever there is one.
- **A canceled asset's destinations are safe to destroy after its fence,** since that fence also covers
  the rows that earlier, canceled assets sent to the same places.
- **An id is always found.** `add` gives `id_in_use` just when an asset with that id is on its way, and
  `reschedule` and `cancel` always find that asset. It's proved that they leave the others alone.
- **`Asset.texture` and `Asset.mesh` make the right parts,** such as each mip level's size. In the
  proofs, the right place is whatever an asset's parts say.
- A `bad_rectangle` names the right fault.
- Equal deadlines go in the order that they were added, assets are announced in the order that they
  arrived, and `missing` lists the right ones.
- Rows go to the same places in the ring, and are divided into the same commands, as in a plain model.
- The allowance that's advised after a refusal lets the row through, and the sum for the reserve is
  enough. Both are tried on random frames.
- Multiples of 4 in the options and ranges give multiples of 4 in the commands.
- The rest of the simulated card is right. That includes when it refuses to make room, which surface
  and fence it names, and that it otherwise makes the room.

Random sessions with small rings are compared with a plain streamer that places one row at a time.
Others have rings of up to 2 MiB, any alignments and rows of up to 256 KiB, and are also run through
the optimized code on all the cores. Both have sessions with regions and with changing limits, and
check the bytes that end up on the card. The small ones also check that no block outside a region
changes. The queue, the table of ids, the index of overlaps and making room on the card are each
compared with a plain version too.

## What's checked at run time
The program checks the indexes and arithmetic that aren't proved safe, and the ranges of options, of
limits and of the sizes of images and pictures. It panics if one is wrong.

A region's `row_size`, `row_count`, `stride` and `corner` may panic if it has negative or huge numbers,
so ask for those only if its `fault` is none.

The proofs also rest on a few checks inside the package, which panic if they fail. The main ones are in
the queue: that a deadline never gets a second bucket, and that a bucket is empty when it's closed.

## Special cases
### Tiles of an atlas
A region uploads one rectangle of an image, and leaves the rest alone. Any number may be on their way
to one image, so long as they share no block and agree on its format and size.

```stet
import engine/staging { Options, Streamer }
import engine/staging/assets { Asset, Image, Picture, Rectangle, Region, Surface, bc7 }
import engine/staging/card { Card }

const kib = 1 << 10

fn main() {
  options = Options { ring_size: 1024 * kib, frame_allowance: 32 * kib, reserve: 0 }
  var streamer = Streamer.new(options), card = Card.new(options.ring_size, options.alignments)
  atlas = Image { surface: Surface { texture: 1 }, format: bc7, width: 8192, height: 8192 }

  // This tile has just its own bytes.
  moss = Region { image: atlas, rectangle: Rectangle { x: 256, y: 512, width: 128, height: 128 } }
  moss_bytes = Frozen.of(List.filled(moss.size(), u8(1)))
  var tiles: List<Asset> = [Asset { id: 0, bytes: moss_bytes, parts: [:region(moss)] }]

  // These two are cut from one picture of 256 x 128, whose bytes they share.
  sheet = Frozen.of(List.filled(32 * kib, u8(2)))
  for half in 0..2 {
    rectangle = Rectangle { x: 1024 * half, y: 0, width: 128, height: 128 }
    cut_from = Picture { width: 256, height: 128, x: 128 * half, y: 0 }
    region = Region { image: atlas, rectangle, cut_from }
    tiles.push(Asset { id: 1 + half, bytes: sheet, parts: [:region(region)] })
  }

  for tile in tiles {
    streamer.add(tile, :background)
    card.create(tile.parts)  // This creates the whole atlas, unless it's already there.
  }

  for frame in 0..2 {
    while streamer.stage(frame) is some(batch) { card.submit(batch) }
    card.run(streamer.memory(), bandwidth: 64 * kib)
    for tile in streamer.collect(card.completed) {
      Console.print("tile {tile.id} is ready in frame {frame}")
    }
  }
}
```

This prints that tiles 0 and 1 are ready in frame 0, and tile 2 in frame 1.

A rectangle is in texels, and has to lie inside the image. Its corner is on a block boundary, and it's
whole blocks wide and high, unless it reaches the image's edge. If it's cut from a picture, the same
size has to fit there, from a corner on a block boundary. Otherwise the region's `size` is 0, and `add`
fails with `bad_rectangle`. Each region that's cut counts the whole picture among its asset's bytes, so
to share a picture, give each tile an asset of its own.

**Before you destroy or replace an image that several assets share,** see that each of them has been
announced or canceled. Then wait for the largest fence that `cancel` has returned for any of them,
including those that you canceled earlier. One cancel's fence speaks only for that asset's rectangles,
so the last one isn't enough. If you don't keep those fences, wait for the last batch's.

### Changing the limits, as for a loading screen
No stutter can be seen behind a loading screen, so raise the limits there, and put them back for play.
Assets that are on their way keep their deadlines, their order and the rows that they've staged.

```stet
import engine/staging { Options, Streamer }
import engine/staging/assets { Asset, Image, Surface, rgba8 }
import engine/staging/card { Card }

const mib = 1 << 20

fn main() {
  play = Options { ring_size: 64 * mib, frame_allowance: 4 * mib, reserve: 8 * mib }
  var streamer = Streamer.new(play), card = Card.new(play.ring_size, play.alignments)

  bytes = Frozen.of(List.filled(16 * mib, u8(0x80)))
  for id in 0..32 {
    image = Image { surface: Surface { texture: id }, format: rgba8, width: 2048, height: 2048 }
    texture = Asset { id, bytes, parts: [:image(image)] }
    streamer.add(texture, :background)
    card.create(texture.parts)
  }

  streamer.set_limits(frame_allowance: 48 * mib, frame_commands: Size.largest())
  var frame = 0
  while not streamer.is_idle() {
    while streamer.stage(frame) is some(batch) { card.submit(batch) }
    card.run(streamer.memory(), bandwidth: 48 * mib)
    _ = streamer.collect(card.completed)
    frame += 1
  }

  // Do this before the first frame of play is staged.
  streamer.set_limits(play.frame_allowance, play.frame_commands)
  Console.print("loaded in {frame} frames")
}
```

This prints `loaded in 11 frames`, where 4 MiB a frame would take 128. The allowance may be larger
than the ring, but the background still can't have more than `ring_size` less `reserve` on its way to
the card, so choose the ring for the loading screen too.

You may call `set_limits` at any time, even in every frame. A frame begins the first time that it's
staged, even if that gives no batch, and keeps the limits that it began with. `streamer.options` shows
the new ones at once, and `add` goes by the new allowance.

### When a lower allowance is refused
A limit of 0 is refused. **So is an allowance that's smaller than a padded row that's still waiting,**
since that row could never be staged. The refusal, `row_too_large`, has the largest such row's `pitch`
and its asset's `id`. Buffers never cause this, and nor do rows that are already staged. Cancel that
asset, or until its rows are staged, **allow the pitch plus the most that a frame has of more urgent
data.** That's all that's due or has an earlier deadline, counting its rows' padding. So a pitch of
16,384, with 64 bytes due in each frame, needs 16,448. Leave the row a command of `frame_commands` too.

The pitch alone is accepted, but the urgent data goes first. If there's some in every frame, the row
never fits in what's left, and nothing behind it is staged either.

Try the lower allowance again in later frames. **It stays refused for as long as such rows keep being
added,** since `add` goes by the allowance that's in force. So hold those assets back yourself.

### A card that needs multiples of 4
A buffer may be split at any byte, which some cards refuse. It's enough that `ring_size`,
`reserve`, `alignments.row_pitch`, every `frame_allowance` that you set, and every range's offset and
size are multiples of 4. Then so are each piece's size, and its offsets in the ring and in the buffer.

## Speed
bench/open_world.stet plays 3,000 frames through a 64 MiB ring, with a zone of 100 textures and
20,000 meshes added in every 60th. That's 13 GiB and a million assets. These are the times in the
streamer's calls, on a shared machine whose speed drifts by a quarter.

| | Four cores | One core |
|-|-|-|
| In all | 1.8 s | 3.2 s |
| A typical frame | 0.6 ms | 1.4 ms |
| A frame that adds a zone | 6 ms | 7 ms |

Most of that is copying, which runs at the speed of the memory. Adding a mesh takes about a quarter
of a microsecond, so spread a zone over a few frames if 6 ms is too much for one. bench/main.stet
times gigabytes of one kind of asset, and bench/unusual.stet times tiny and odd loads.

bench/tiles.stet has 65,536 tiles of one image on their way at once. Adding, canceling or announcing
them all takes 20 to 40 ms if they're in order, and 60 to 130 ms if they're shuffled.

bench/limits.stet changes the limits in every frame with 500,000 assets waiting. A change takes about
10 microseconds, even if it's refused. If the allowance goes below a row that's been added, it may also
look through that asset's parts, which takes 1 ms for 65,536 of them.

- **Cores.** `stage` shares a batch of 256 KiB or more among the idle cores, and returns when it has
  all been copied. A program can limit that with `cores.at_most`. Each deadline has its own batch, so
  a few deadlines with a lot each use the cores better than many with a little.
- **Memory.** Besides the ring, `Streamer.new` sets aside about 4% as much for the assets on their
  way, which is room for 21,000 meshes with a 64 MiB ring. It grows if more are added.

Two uses are known to be slow.
- **Hundreds of thousands of shuffled, thin strips of one image take seconds to add.** For strips that
  are one texel high and of random widths, in an image of 16384 x 16384, 65,527 take 0.6 s and 262,000
  take 5 s.
- **Calling `reschedule` and `missing` over and over in a long backlog is slow if there's no `stage`
  between.** With 400,000 assets waiting, moving one between two due frames and calling `missing`,
  400,000 times, takes 85 s in all.

## The code
A program imports only the first four files. Start with `Streamer.stage` to see how a batch is made.

| File | What it has |
|-|-|
| staging.stet | The streamer's options, calls and refusals, and what each call claims |
| assets.stet | Assets, and the images, regions and ranges that they go to |
| commands.stet | The batches, commands and alignments that pass between a streamer and a card |
| card.stet | The simulated card |
| admission.stet | Whether `add` can accept an asset |
| jobs.stet | What the streamer keeps for each asset, until it's announced or canceled |
| batching.stet | The steps of `stage`: beginning a frame, and choosing the assets for a batch |
| upload.stet | How far an asset has got, part by part and row by row |
| draft.stet | A batch while it's being laid out |
| rows.stet | A part's rows, and the commands that copy them |
| ring.stet | The ring's memory, and which of it is held for the card |
| transfers.stet, cold_copy.stet | The copying, once a batch has been laid out |
| queue.stet, flights.stet | The assets that wait to be staged, and those that wait for a fence |
| pitch_bounds.stet | The largest row that's waiting, which the allowance can't go below |
| destinations.stet, range_trees.stet, tile_trees.stet | Which asset is on its way to each place on the card |
| slab.stet | Assets by id |
| prefetching.stet, warm_list.stet | Getting memory ready before it's needed, which changes no answer |
| rules.stet, job_rules.stet | The terms that the streamer's claims are written in |
| layout.stet, job_lemmas.stet | The terms and steps of their proofs, for a draft and for the jobs |
| package.stet | The version of Stet that the package is written for |

A file's own tests are beside it, as staging.tests is. The rest are in these folders.

| Folder | What it has |
|-|-|
| tests/ | Tests by subject, such as regions, limits and making room, with random sessions and the plain models. Their shared helpers are in engine.tests and samples.tests. |
| test/ | Scripts that run this page's examples, and large loads through the optimized code |
| bench/, demo/ | The benchmarks, and the longer example |
| proofs/ | Proofs that took a long search, which `stet prove` saves |

The spec functions and the plain models look like the code that they check. Keep them apart from it, so
that one slip can't change both. To check a change, run `stet prove --thorough`, and then
`stet test --thorough --scripts`.
