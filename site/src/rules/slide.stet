// A slide, and the setting of the page that it holds.
import json { Json }
import ./catalog { Catalog }
import ./choice { Choice }
import ./cycle { Cycle, is_same_path, longest_period }
import ./frame { Frame }
import ./playback { Preview, Speed }
import ./scene { Scene }

pub const longest_caption = 100

pub type Caption = Text where it.char_count() <= longest_caption, "must have at most 100 characters"

pub table Layout | label: Str {
  table_only     | "Table"
  chart_only     | "Chart"
  both           | "Both"
}

// Only a path's bounces are kept, so nothing that a file says about it is taken on trust.
pub type Phases = List<F64> where 2 <= it.size <= longest_period, "must have 2 to 12 bounces"

pub data Setting {
  scene: Scene,
  path: Phases?,
  frame: Frame,
  has_twin: Bool,
  preview: Preview,
  speed: Speed,
}

pub Setting is Json

pub data Slide { caption: Caption, layout: Layout, setting: Setting }
pub Slide is Json

// A list of just the chosen path, which is empty if there's none or it doesn't close on this wall.
// The path isn't slid to fit the wall, since it would then be another path than the one saved.
pub fn Setting.retraced(self) -> Catalog {
  claim identical(result.wall, @scene.wall()) and result.period == @scene.period
  claim result.cycles.size <= if @path is none { 0 } else { 1 }

  var catalog = Catalog(@scene.wall(), @scene.period)
  if @path is some(phases) { catalog.propose(phases) }
  catalog
}

// A path that doesn't close on the slide's own wall isn't there to be followed.
pub fn Setting.choice(self) -> Choice {
  cycle = @retraced().cycles.first() else return Choice.unmade()
  Choice.of(@scene.bend, cycle.phases)
}
