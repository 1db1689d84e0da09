// Where everything in the gallery is, as it eases toward what the game says should be there.
import ../rules/kinds { Kind }
import ./point { Point, at, mix }

pub const width = 720.0
pub const height = 540.0
pub const object_size = 82.0

// The pile has three objects, then two, then one. Each has its middle and its tilt.
const pile: List<(Point, F64)> = [
  (at(188, 399), 0.04), (at(126, 399), -0.12), (at(250, 399), 0.14),
  (at(156, 338), -0.22), (at(222, 338), 0.2), (at(188, 279), -0.08),
]

// Where each object's own shadow falls.
const heap: List<Point> = [
  at(560, 413), at(420, 413), at(612, 415), at(372, 415), at(588, 374), at(394, 374),
]

pub data Item { id: Int, kind: Kind }

// What the gallery should show.
pub data Display { items: List<Item> }

pub data Piece { item: Item, place: Point, tilt: F64, shadow: Point, shadow_size: F64 }

pub data Scene { pieces: List<Piece> = [], seconds: F64 = 0.0 }

pub fn Scene.advance(edit self, display: Display, seconds: F64) {
  @seconds += seconds
  fall = 1.0 - (-9.0 * seconds).exp()
  drift = 1.0 - (-3.5 * seconds).exp()
  var pieces = List<Piece>()
  for index, item in display.items {
    piece = @pieces.first_where(it => it.item.id == item.id) else arriving(item)
    (place, tilt) = pile[index]
    pieces.push(Piece {
      item,
      place: piece.place.toward(place, fall),
      tilt: mix(piece.tilt, tilt, fall),
      shadow: piece.shadow.toward(heap[index], drift),
      shadow_size: mix(piece.shadow_size, 68, drift),
    })
  }

  @pieces = pieces
}

fn arriving(item: Item) -> Piece {
  Piece { item, place: at(200, 120), tilt: 0.9, shadow: at(450, 130), shadow_size: 280 }
}

// Returns which of the pile's first `count` objects is nearest to a point, if any is under it.
pub fn find_in_pile(point: Point, count: Int) -> Int? {
  distances = pile[..count].map(((place, _)) => place.distance_to(point))
  nearest = try distances.min()
  if nearest > object_size / 2.0 { return none }
  distances.find(nearest)
}
