// A history with a number, which tells the later of two stored copies.
import json { Json }
import ./history { History }
import ./history_text

// A sky that no change has been made to, or that an earlier version stored, is number 0.
pub data Edition { number: Int = 0, history: History = History {} }
pub Edition is Json

// The number for the next change. It goes by the clock where it can, so that it's also above those
// of editions that this tab hasn't heard of.
pub fn Edition.next_number(self, now: Int) -> Int {
  claim result > @number and result >= now

  max(@number + 1, now)
}

// The same edition, with only the nearest steps each way.
pub fn Edition.within(self, reach: Size) -> Edition {
  claim result.number == @number and result.history == @history.within(reach)

  Edition { number: @number, history: @history.within(reach) }
}

// The number has a line of its own, after the history's.
pub fn write(edition: Edition) -> Text { "{history_text.write(edition.history)}\n{edition.number}" }

pub fn read(text: Str) -> Edition? {
  Edition { number: number_in(text) else 0, history: try history_text.read(text) }
}

fn number_in(text: Str) -> Size? { Size.of(try (try text.cut_last('\n').1).to_int()) }
