// Where everything in the gallery is, as it eases toward what the game says should be there.
import ../rules/kinds { Kind }
import ../rules/stories { Story }
import ./body { Pose }
import ./figures { Figure }
import ./point { Point, at, mix }

pub const width = 720.0
pub const height = 540.0
pub const object_size = 82.0
const ghost_presence = 0.35
const seconds_per_ghost = 3.0

// The pile has three objects, then two, then one. Each has its middle and its tilt.
const pile: List<(Point, F64)> = [
  (at(188, 399), 0.04), (at(126, 399), -0.12), (at(250, 399), 0.14),
  (at(156, 338), -0.22), (at(222, 338), 0.2), (at(188, 279), -0.08),
]

// Where the figure stands, and where the shadows that make her up disappear.
pub const footing = at(484, 440)
const heart = at(484, 240)

// The shadows that the story can't explain are left lying beside her.
const heap: List<Point> = [
  at(602, 412), at(652, 412), at(628, 362), at(678, 362), at(654, 312), at(668, 260),
]

pub data Item { id: Int, kind: Kind, is_explained: Bool, name: Text, remark: Text }

// What the gallery should show.
pub data Display { items: List<Item>, figure: Figure?, is_crowded: Bool }

pub data Piece { item: Item, place: Point, tilt: F64, shadow: Point, shadow_size: F64 }

// `presence` is how dark her body is, from 0 to 1, and `costume` is the same for her props. `crowd`
// is how far the visitors have come in.
pub data Scene {
  pieces: List<Piece> = [],
  figure: Figure = figures.of_story(:star),
  pose: Pose = figures.of_story(:recluse).pose,
  presence: F64 = 0.0,
  costume: F64 = 0.0,
  crowd: F64 = 0.0,
  blur: F64 = 30.0,
  seconds: F64 = 0.0,
}

// Returns how much of the remaining way something goes in this time, whatever the frame rate.
fn ease(rate: F64, seconds: F64) -> F64 { 1.0 - (-rate * seconds).exp() }

pub fn Scene.advance(edit self, display: Display, seconds: F64) {
  @seconds += seconds
  @move_pieces(display.items, seconds)
  @move_figure(display.figure, seconds)
  @crowd = mix(@crowd, if display.is_crowded { 1.0 } else { 0.0 }, ease(3, seconds))

  // She comes into focus as the case fills.
  @blur = mix(@blur, 1.5 + 2.5 * F64(pile.size - display.items.size), ease(3, seconds))
}

fn Scene.move_figure(edit self, wanted: Figure?, seconds: F64) {
  figure = wanted else ghost(@seconds)
  if figure != @figure {
    @figure = figure

    // This starts below nothing, so that she's nearly in her pose before its props appear.
    @costume = -3.0
  }

  @pose = @pose.toward(@figure.pose, ease(5, seconds))
  @costume = mix(@costume, 1, ease(4, seconds))
  @presence = mix(@presence, if wanted is none { ghost_presence } else { 1.0 }, ease(4, seconds))
}

// While the case is empty, everyone she might have been passes faintly over the wall.
fn ghost(seconds: F64) -> Figure {
  turn = (seconds / seconds_per_ghost).floor().to_int() else panic("the clock has overflowed")
  figures.of_story(Story.all[turn % Story.all.size])
}

fn Scene.move_pieces(edit self, items: [Item], seconds: F64) {
  (fall, drift) = (ease(9, seconds), ease(3, seconds))
  var pieces = List<Piece>()
  for index, item in items {
    piece = @pieces.first_where(it => it.item.id == item.id) else arriving(item)
    (place, tilt) = pile[index]
    left_over = items[..index].count(it => not it.is_explained)
    (shadow, shadow_size) = if item.is_explained { (heart, 0.0) } else { (heap[left_over], 64.0) }
    pieces.push(Piece {
      item,
      place: piece.place.toward(place, fall),
      tilt: mix(piece.tilt, tilt, fall),
      shadow: piece.shadow.toward(shadow, drift),
      shadow_size: mix(piece.shadow_size, shadow_size, drift),
    })
  }

  @pieces = pieces
}

fn arriving(item: Item) -> Piece {
  Piece { item, place: at(200, 120), tilt: 0.9, shadow: at(450, 130), shadow_size: 280 }
}

// Returns which of the pile's first `count` objects is nearest to a point, if any is under it.
pub fn find_in_pile(point: Point, count: Int) -> Int? {
  distances = pile[..count].map(((place, _)) => place.distance_to(point))
  nearest = try distances.min()
  if nearest > object_size / 2.0 { return none }
  distances.find(nearest)
}
