// Makes room, submits and runs in any order on a card whose surfaces keep changing their shapes,
// and compares its answers and its images with a plain account of them.

import random { Rng }
import ../assets { BufferRange, Image, Part, Region, Surface, r8, rgba8 }
import ../card { Card, RoomRefusal, UnfinishedCopy }
import ../commands { Alignments, Batch, BufferCopy, Command, Fence, ImageCopy }

const ring: List<u8> = List.filled(16, u8(1))
const scratch = BufferRange { buffer: 0, size: 3 }

type Plain { image: Image, bytes: List<u8> }

// The copy is finished once the card has read `end` bytes in all.
type Submitted { surface: Surface, fence: Fence, end: Int }

type Session {
  rng: Rng,
  card: Card,
  copies: List<Submitted> = [],
  fence: Fence = 0,
  bytes_submitted: Int = 0,
  bytes_read: Int = 0,
  refusals: List<RoomRefusal> = [],
}

fn all_images() -> List<Image> {
  [0, 1, 2].flat_map(level => {
    image = Image { surface: Surface { texture: 1, level }, format: r8, width: 2, height: 2 }
    [
      image,
      Image { ..image, width: 1 },
      Image { ..image, height: 1 },
      Image { ..image, format: rgba8 },
    ]
  })
}

fn Session.images(self) -> Map<Surface, Plain> {
  var images = Map<Surface, Plain>()
  for image in all_images() {
    if @card.contents(:image(image)) is some(bytes) {
      images[image.surface] = Plain { image, bytes }
    }
  }

  images
}

// Makes the parts one at a time, and stops at the first fault.
fn Session.plain_create(self, edit images: Map<Surface, Plain>, parts: [Part]) -> RoomRefusal? {
  for part in parts {
    image = match part {
      :image(whole) => whole
      :region(region) => region.image
      :range(_) => continue
    }

    surface = image.surface
    if images.get(surface) is some(there) {
      if there.image == image { continue }
      if part is :region(_) { return :other_image(surface) }
      if @copies.last_where(it => it.surface == surface and it.end > @bytes_read) is some(last) {
        return :still_copying(UnfinishedCopy { surface, fence: last.fence })
      }
    }

    images[surface] = Plain { image, bytes: List.filled(image.size(), u8(0)) }
  }

  none
}

fn Session.create(edit self, buffer: Int) {
  var parts = List.filled_by(@rng.below(4), _ => random_part(edit @rng))
  range = Part.range(BufferRange { buffer, size: 1 })
  parts.insert(@rng.below(parts.size + 1), range)
  before = @images()
  var after = copy before
  fault = @plain_create(edit after, parts)
  @card.create(parts) catch refusal {
    expect fault == refusal and @images() == before and @card.contents(range) is none
    @refusals.push(refusal)
    return
  }

  expect fault is none and @images() == after and @card.contents(range) is not none
}

// A batch that has a copy to an image that isn't there is refused, and holds nothing up.
fn Session.submit(edit self) {
  present = @images().values().map(there => there.image)
  var batch = Batch { fence: @fence + 1, commands: [] }
  for _ in 0..@rng.below(4) {
    batch.commands.push(
      if @rng.choice(present) is some(image) and @rng.chance(0.7) {
        copy_to(image)
      } else {
        :copy_buffer(BufferCopy { range: scratch, ring_offset: 0 })
      }
    )
  }

  if @rng.chance(0.1) {
    batch.commands.push(copy_to(Image { ..all_images()[0], width: 3 }))
    expect @card.submit(batch) fails :bad_destination(_)
    return
  }

  @card.submit(batch)
  @fence = batch.fence
  for command in batch.commands {
    @bytes_submitted += command.size()
    :copy_image(rows) = command else continue
    @copies.push(Submitted { surface: rows.image.surface, fence: @fence, end: @bytes_submitted })
  }
}

fn Session.run(edit self, bandwidth: Size) {
  @card.run(ring, bandwidth)
  @bytes_read = min(@bytes_read + bandwidth, @bytes_submitted)
}

fn random_part(edit rng: Rng) -> Part {
  image = rng.choice(all_images()) else panic("there are images")
  if rng.chance(0.7) {
    :image(image)
  } else {
    :region(Region { image, rectangle: image.rectangle() })
  }
}

fn copy_to(image: Image) -> Command {
  :copy_image(ImageCopy {
    image,
    rectangle: image.rectangle(),
    first_row: 0,
    row_count: image.height,
    ring_offset: 0,
    row_pitch: 8,
  })
}

// Returns the refusals that the card gave.
fn play(seed: u32, step_count: Int) -> List<RoomRefusal> {
  card = Card.new(ring.size, Alignments { row_pitch: 8 })
  var session = Session { rng: random.new(seed), card }
  session.card.create([:range(scratch)])
  for step in 1..=step_count {
    match session.rng.below(3) {
      0 => session.create(buffer: step)
      1 => session.submit()
      else => session.run(session.rng.below(40))
    }
  }

  session.run(Size.largest())
  expect session.card.completed == session.fence
  session.refusals
}

test "the card makes room, or refuses to, as the plain account does" (seed: u32) {
  expect play(seed, 200) succeeds
}

test "a long session meets both refusals, and often gets its room" {
  refusals = play(1, 3000)
  expect refusals.count(refusal => refusal is :other_image(_)) > 100
  expect refusals.count(refusal => refusal is :still_copying(_)) > 100
  expect refusals.size < 700
}
