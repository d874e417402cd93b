// A drawing, and the steps by which Undo and Redo go from it to other drawings.
import json { Json }
import ./design { Design }
import ./drawing { Drawing }
import ./sky { most_curtains }

const most_steps = 100

// The way from one drawing to another. It keeps `front` curtains at the start and `back` at the
// end, and has `middle` between them. A hundred whole drawings wouldn't fit in a browser's storage.
pub data Step { front: Size, middle: List<Design>, back: Size }
pub Step is Json

fn Step.between(from: Drawing, to: Drawing) -> Step {
  claim result.taken_from(from) == to

  (before, after) = (from.designs, to.designs)
  shorter = min(before.size, after.size)
  var front = 0, back = 0
  while front < shorter and before[front] == after[front] { front += 1 }
  while front + back < shorter and before[before.size - 1 - back] == after[after.size - 1 - back] {
    back += 1
  }

  Step { front, middle: after[front..after.size - back], back }
}

// This is none for a step that can't have been made from that drawing, as a damaged one may be.
pub fn Step.taken_from(self, from: Drawing) -> Drawing? {
  size = from.designs.size
  if @front + @back > size or @front + @middle.size + @back > most_curtains { return none }
  Drawing { designs: from.designs[..@front] + @middle + from.designs[size - @back..] }
}

// Each list has its nearest step first.
pub data History { drawing: Drawing = Drawing {}, undos: List<Step> = [], redos: List<Step> = [] }

pub History is Json

// The drawings that these steps lead to, one after another.
spec fn along(steps: [Step], from: Drawing) -> [Drawing] {
  step = steps.first() else return []
  next = step.taken_from(from) else return []
  [next] + along(steps[1..], next)
}

pub spec fn History.past(self) -> [Drawing] { along(@undos, @drawing) }

pub spec fn History.future(self) -> [Drawing] { along(@redos, @drawing) }

spec fn first_few(drawings: [Drawing], count: Int) -> [Drawing] {
  drawings[..min(count, drawings.size)]
}

// Dropping the furthest steps drops only the furthest drawings.
proof fn along_fewer(steps: [Step], from: Drawing, count: Size) {
  claim along(steps[..min(count, steps.size)], from) == first_few(along(steps, from), count)

  if count > 0 and steps.size > 0 and steps[0].taken_from(from) is some(next) {
    along_fewer(steps[1..], next, count - 1)
  }
}

pub fn History.can_undo(self) -> Bool {
  claim result == not @past().is_empty()

  next_along(@undos, @drawing) is not none
}

pub fn History.can_redo(self) -> Bool {
  claim result == not @future().is_empty()

  next_along(@redos, @drawing) is not none
}

fn next_along(steps: [Step], from: Drawing) -> Drawing? { (try steps.first()).taken_from(from) }

// Returns false if that's the drawing already.
pub fn History.change(edit self, to: Drawing) -> Bool {
  claim @drawing == to and result == (to != old @drawing)
  claim if result { @past() == first_few([old @drawing] + old @past(), 100) }
  claim if result { @future().is_empty() } else { identical(self, old self) }

  if to == @drawing { return false }
  @undos.insert(0, Step.between(to, @drawing))
  proof along_fewer(@undos, to, most_steps)
  @undos.truncate(most_steps)
  (@drawing, @redos) = (to, [])
  true
}

pub fn History.undo(edit self) -> Bool {
  claim result == not old @past().is_empty()
  claim if result {
    [@drawing] + @past() == old @past() and @future() == [old @drawing] + old @future()
  } else {
    identical(self, old self)
  }

  earlier = next_along(@undos, @drawing) else return false
  _ = @undos.remove(0)
  @redos.insert(0, Step.between(earlier, @drawing))
  @drawing = earlier
  true
}

pub fn History.redo(edit self) -> Bool {
  claim result == not old @future().is_empty()
  claim if result {
    [@drawing] + @future() == old @future() and @past() == [old @drawing] + old @past()
  } else {
    identical(self, old self)
  }

  later = next_along(@redos, @drawing) else return false
  _ = @redos.remove(0)
  @undos.insert(0, Step.between(later, @drawing))
  @drawing = later
  true
}

// How many steps there are, in the direction that has more.
pub fn History.reach(self) -> Size { max(@undos.size, @redos.size) }

// The same drawing, with only the nearest steps each way.
pub fn History.within(self, reach: Size) -> History {
  claim result.drawing == @drawing and result.reach() == min(reach, @reach())
  claim result.past() == first_few(@past(), reach)
    and result.future() == first_few(@future(), reach)

  proof along_fewer(@undos, @drawing, reach)
  History {
    drawing: @drawing,
    undos: @undos[..min(reach, @undos.size)],
    redos: @redos[..min(reach, @redos.size)],
  }
}
