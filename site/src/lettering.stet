// Finds a clear place for each piece of a lane's lettering.
import ./area { Area }

const line_height = 12.0

// A caption has this much to spare at each end.
pub const padding = 1.0

// Without a space after it, a size of 5 and then "3 early" would read as "53 early".
const word_space = 4.0

// What it costs to cover a pixel of each thing. A bar or an outline can spare some, since its foot
// is below all lettering.
pub table Kind | cost: F64 {
  word_space   | 0.1
  outline      | 1.0
  bar          | 10.0
  cup          | 1000000.0
  flag         | 1000000.0
  words        | 1000000.0
}

// Something that lettering should keep clear of.
pub data Obstacle { kind: Kind, area: Area }

// Some words that have been measured, and the same once they have a place.
pub data Phrase { text: Text, size: F64, color: Text, width: F64 }
pub data Caption { text: Text, size: F64, color: Text, area: Area }

// `y` is halfway up the line.
pub fn Phrase.starting_at(self, x: F64, y: F64) -> Caption {
  (left, top) = (x - padding, y - line_height / 2.0)
  area = Area { left, top, width: @width + 2.0 * padding, height: line_height }
  Caption { text: @text, size: @size, color: @color, area }
}

pub fn Phrase.ending_at(self, x: F64, y: F64) -> Caption { @starting_at(x - @width, y) }

// The ways to say something about the eruption at `x`, best first and each in its usual place, and
// the room that it has to keep within.
pub data Request { choices: List<Caption>, x: F64, room: Area }

// Each request in turn gets the place that covers least, in the best words that do.
pub fn arrange(requests: [Request], take obstacles: List<Obstacle>) -> List<Caption> {
  var placed = List<Caption>()
  for request in requests {
    near = obstacles.filter(obstacle => obstacle.area.overlap(request.room) > 0.0)
    options = request.choices.map(it => Caption { ..it, area: request.clearest(it.area, near) })
    best = options.min_by(it => cost(it.area, near)) else panic("there's nothing to say")

    spaced = Area { ..best.area, width: best.area.width + word_space }
    obstacles.push(Obstacle { kind: :word_space, area: spaced })
    obstacles.push(Obstacle { kind: :words, area: best.area })
    placed.push(best)
  }

  placed
}

fn cost(area: Area, obstacles: [Obstacle]) -> F64 {
  obstacles.sum(obstacle => obstacle.kind.cost * obstacle.area.overlap(area)).round()
}

// The best place is the usual one, or is over the eruption, or up against an obstacle or the room's
// edge.
fn Request.clearest(self, usual: Area, obstacles: [Obstacle]) -> Area {
  if cost(usual, obstacles) == 0.0 { return usual }

  (centered, rightmost) = (@x - usual.width / 2.0, @room.right() - usual.width)
  var lefts: List<F64> = [centered, @room.left, rightmost], tops: List<F64> = [@room.top]
  for obstacle in obstacles {
    lefts.extend([obstacle.area.left - usual.width, obstacle.area.right()])
    if not tops.has(obstacle.area.top - usual.height) {
      tops.push(obstacle.area.top - usual.height)
    }
  }

  lefts = [usual.left] + lefts.filter(left => @room.left <= left <= rightmost)
  tops = [usual.top] + tops.filter(top => @room.top <= top < usual.top)
  places = lefts.flat_map(left => tops.map(top => Area { ..usual, left, top }))

  // Lettering that has to leave its line goes as near over its own eruption as it can.
  places.min_by(it => {
    rise = usual.top - it.top
    (
      cost(it, obstacles),
      (it.left - if rise > 0.0 { centered } else { usual.left }).abs() + rise / 2.0,
    )
  }) else usual
}
