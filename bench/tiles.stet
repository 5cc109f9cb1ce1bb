// Times tens of thousands of regions of one image that are on their way at once, and checks the
// image that they make.

import random
import ../assets { Asset, Image, Picture, Rectangle, Region, Surface, r8 }
import ../card { Card }
import ../staging { Options, Streamer }

const mib = 1 << 20
const options = Options { ring_size: 64 * mib, frame_allowance: 8 * mib, reserve: 8 * mib }

type Order = in_order | reversed | shuffled

fn square(side: Int) -> Image {
  Image { surface: Surface { texture: 1 }, format: r8, width: side, height: side }
}

fn grid(side: Int, width: Int, height: Int) -> List<Rectangle> {
  across = side / width
  List.filled_by(across * (side / height), number => {
    Rectangle { x: number % across * width, y: number / across * height, width, height }
  })
}

// Each column and row is one texel thick, and runs from the diagonal to the far edge. The bounds of
// any such pair have all the later pairs inside them.
fn nested_corners(side: Int) -> List<Rectangle> {
  var strips = List<Rectangle>()
  for at in 0..side {
    strips.push(Rectangle { x: at, y: at, width: side - at, height: 1 })
    if at + 1 < side {
      strips.push(Rectangle { x: at, y: at + 1, width: 1, height: side - at - 1 })
    }
  }

  strips
}

fn time<E>(work: fn() fails E) -> Duration fails E {
  start = Clock.monotonic()
  work()
  Clock.monotonic() - start
}

// The rectangles have to cover the image. Each is cut from the same place in one picture.
fn stream(name: Str, image: Image, rectangles: [Rectangle], order: Order) {
  var rng = random.new(1)
  bytes = Frozen.of(rng.bytes(image.size()))
  var tiles = List<Asset>()
  for id, rectangle in rectangles {
    picture = Picture { width: image.width, height: image.height, x: rectangle.x, y: rectangle.y }
    tiles.push(Asset {
      id,
      bytes,
      parts: [:region(Region { image, rectangle, cut_from: picture })],
    })
  }

  if order == :reversed { tiles.reverse() }
  if order == :shuffled { rng.shuffle(edit tiles) }
  var streamer = Streamer.new(options), card = Card.new(options.ring_size)
  adding = time(() => {
    for tile in tiles { streamer.add(tile, :background) }
  })

  canceling = time(() => {
    for tile in tiles { _ = streamer.cancel(tile.id) }
  })

  for tile in tiles {
    streamer.add(tile, :background)
    card.create(tile.parts)
  }

  var frame = 0, announced = List<Asset>(), announcing = 0ms
  while not streamer.is_idle() {
    while streamer.stage(frame) is some(batch) { card.submit(batch) }
    card.run(streamer.memory(), Size.largest())
    announcing += time(() => announced.append(streamer.collect(card.completed)))
    frame += 1
  }

  if announced.map(tile => tile.id) != tiles.map(tile => tile.id) {
    panic("a tile was lost or repeated")
  }

  if card.contents(:image(image)) != bytes.value { panic("the image isn't the picture") }
  if max(adding, max(canceling, announcing)) >= 1s { panic("{name} took seconds") }
  Console.print(
    "{tiles.size} {name}, {order.name}: add {adding.ms()} ms, cancel {canceling.ms()} ms, collect {announcing.ms()} ms"
  )
}

fn main() {
  for order in Order.all {
    stream("tiles of 16 x 16", square(4096), grid(4096, 16, 16), order)
    stream("tiles of 1 x 256", square(4096), grid(4096, 1, 256), order)
    stream("nested strips", square(4096), nested_corners(4096), order)
  }
}
