// A slide, and the setting of the page that it holds.
import json { Json }
import ./arrangement { Arrangement }
import ./catalog { Catalog }
import ./choice { Choice }
import ./cycle { longest_period }
import ./frame { Frame }
import ./playback { Preview, Speed }
import ./scene { Scene }

pub const longest_caption = 100

pub type Caption = Text where it.char_count() <= longest_caption, "must have at most 100 characters"

pub table Layout | label: Str {
  table_only     | "Table"
  chart_only     | "Chart"
  both           | "Both"
}

// Only a path's bounces are kept, so nothing that a file says about it is taken on trust.
pub type Phases = List<F64> where 2 <= it.size <= longest_period, "must have 2 to 12 bounces"

pub data Setting {
  scene: Scene,
  path: Phases?,
  frame: Frame,
  has_twin: Bool,
  preview: Preview,
  speed: Speed,
}

pub Setting is Json

pub data Slide { caption: Caption, layout: Layout, setting: Setting }
pub Slide is Json

// A list of just the slide's path, if it has one that closes on its wall.
pub fn Setting.retraced(self) -> Catalog {
  claim identical(result.wall, @scene.wall()) and result.period == @scene.period
  claim result.cycles.size <= if @path is none { 0 } else { 1 }

  Catalog.of_path(@scene.wall(), @scene.period, @path)
}

// A path that doesn't close on the slide's own wall isn't there to be followed.
pub fn Setting.arrangement(self) -> Arrangement {
  var arrangement = Arrangement(@scene)
  if @retraced().cycles.first() is some(cycle) {
    arrangement.set_choice(Choice.of(@scene.bend, cycle.phases))
  }

  arrangement
}
