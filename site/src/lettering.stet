// Finds a clear place for each piece of a lane's lettering.
import ./area { Area }

pub const line_height = 12.0

// What it costs to cover a pixel of each thing. A bar or an outline can spare some, since its foot
// is below all lettering.
pub table Kind | cost: F64 {
  word_space   | 0.1
  outline      | 1.0
  bar          | 10.0
  cup          | 1000000.0
  flag         | 1000000.0
  words        | 1000000.0
}

pub data Mark { kind: Kind, area: Area }

pub data Caption { text: Text, size: F64, color: Text, area: Area }

// The ways to say something about the eruption at `x`, best first and each in its usual place, and
// the room that it has to keep within.
pub data Request { choices: List<Caption>, x: F64, room: Area }

// Each request in turn gets the place that covers least, in the best words that do.
pub fn arrange(requests: [Request], take marks: List<Mark>) -> List<Caption> {
  var placed = List<Caption>()
  for request in requests {
    near = marks.filter(mark => mark.area.overlap(request.room) > 0.0)
    options = request.choices.map(it => Caption { ..it, area: request.clearest(it.area, near) })
    best = options.min_by(it => cost(it.area, near)) else panic("there's nothing to say")

    // Without a space, a size of 5 and then "3 early" would read as "53 early".
    marks.push(Mark { kind: :word_space, area: Area { ..best.area, width: best.area.width + 4.0 } })
    marks.push(Mark { kind: :words, area: best.area })
    placed.push(best)
  }

  placed
}

fn cost(area: Area, marks: [Mark]) -> F64 {
  marks.sum(mark => mark.kind.cost * mark.area.overlap(area)).round()
}

// The best place is the usual one, or is over the eruption, or up against a mark or the room's
// edge.
fn Request.clearest(self, usual: Area, marks: [Mark]) -> Area {
  if cost(usual, marks) == 0.0 { return usual }

  (centered, rightmost) = (@x - usual.width / 2.0, @room.right() - usual.width)
  var lefts: List<F64> = [centered, @room.left, rightmost], tops: List<F64> = [@room.top]
  for mark in marks {
    lefts.extend([mark.area.left - usual.width, mark.area.right()])
    if not tops.has(mark.area.top - usual.height) { tops.push(mark.area.top - usual.height) }
  }

  lefts = [usual.left] + lefts.filter(left => @room.left <= left <= rightmost)
  tops = [usual.top] + tops.filter(top => @room.top <= top < usual.top)
  places = lefts.flat_map(left => tops.map(top => Area { ..usual, left, top }))

  // Lettering that has to leave its line goes as near over its own eruption as it can.
  places.min_by(it => {
    rise = usual.top - it.top
    (cost(it, marks), (it.left - if rise > 0.0 { centered } else { usual.left }).abs() + rise / 2.0)
  }) else usual
}
