// How many of a banner's pixels can be seen past a list of obstacles, and which one hides the rest.
import ./rect { Rect }

// A cover hides the pixels inside its rectangle, and a clip hides those outside.
pub type Effect = cover | clip

pub data Obstacle { effect: Effect, rect: Rect }

// `hidden` has a count of pixels for each obstacle, in their order.
pub data Exposure { visible: Int, hidden: List<Int> }

// Gives each hidden pixel to the first obstacle that hides it.
pub fn measure(banner: Rect, obstacles: [Obstacle]) -> Exposure {
  // What's still visible is kept as rectangles that share no pixel, so that an obstacle can only
  // take what the earlier ones left.
  var pieces: List<Rect> = [banner], visible = banner.area(), hidden = List<Int>()
  for obstacle in obstacles {
    pieces = obstacle.leaves(pieces)
    remaining = pieces.sum(piece => piece.area())
    hidden.push(visible - remaining)
    visible = remaining
  }

  Exposure { visible, hidden }
}

// Returns the parts of the pieces that this obstacle doesn't hide.
fn Obstacle.leaves(self, pieces: [Rect]) -> List<Rect> {
  var kept = List<Rect>()
  for piece in pieces {
    match (@effect, piece.overlap(@rect)) {
      (:cover, some(shared)) => kept.append(piece.around(shared))
      (:cover, none) => kept.push(piece)
      (:clip, some(shared)) => kept.push(shared)
      (:clip, none) => {}
    }
  }

  kept
}
