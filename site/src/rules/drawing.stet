// What the watcher has drawn, which is a sky without its gusts.
import json { Json }
import ./design { Design, designs_for }
import ./hem { Hem }
import ./sky { most_curtains }

pub data Drawing { designs: List<Design> = [] } where designs.size <= most_curtains
pub Drawing is Json { is_saved = true }

// A drawing of new curtains on these lines.
pub fn Drawing.new(hems: [Hem]) -> Drawing { Drawing { designs: Drawing {}.newcomers(hems) } }

// New curtains on these lines, which can't be taken for any in this drawing.
pub fn Drawing.newcomers(self, hems: [Hem]) -> List<Design> {
  var taken = Set.of(@designs.map(design => design.id))
  designs_for(hems, edit taken)
}
