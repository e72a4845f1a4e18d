// The talk, which the browser keeps for all its tabs, and the slide that's current in this one.
import storage
import widgets/toasts
import ../rules/cycle { is_same_path }
import ../rules/slide { Caption, Layout, Setting, Slide, longest_caption }
import ../rules/talk { Part, Talk, most_slides }
import ./closed
import ./drag
import ./history
import ./stage

live kept = storage.slot("talk", Talk(), shows_notice: false)
pub var current_id: Int? = none

pub live entries = @kept.value.entries
pub live is_unkept = @kept.has_failed
pub live is_unreadable = @kept.is_unreadable

// No slide is current once it has been deleted, in this tab or another.
pub live current_index = @kept.value.index_of(@current_id)
pub live current: Slide? = if @current_index is some(index) { @entries[index].slide } else { none }

live saved_setting = @current?.setting
live saved_points = @saved_setting?.retraced().cycles.first()?.points else []

// A path that has followed the wall away and back is the same path, though its last digits aren't.
live has_saved_path = if closed.chosen is some(cycle) {
  is_same_path(cycle.points, @saved_points)
} else {
  @saved_points.is_empty()
}

pub live is_changed = @saved_setting is some(saved)
  and not (@has_saved_path and Setting { ..stage.setting, path: saved.path } == saved)

pub fn add() {
  (slide, after) = (Slide { caption: "", layout: :both, setting: stage.setting }, @current_id)
  @current_id = @kept.change(talk => talk.add(slide, after))
    else return toasts.show("A talk can't have more than {most_slides} slides.", kind: :warning)
}

pub fn number_of(id: Int) -> Int? { @kept.value.index_of(id).map(index => index + 1) }

pub fn delete(id: Int) { @kept.change(talk => talk.delete(id)) }
pub fn move(id: Int, place: Int) { @kept.change(talk => talk.move(id, place)) }
pub fn update(id: Int) { revise(id, :setting(stage.setting)) }
pub fn set_layout(id: Int, layout: Layout) { revise(id, :layout(layout)) }

pub fn set_caption(id: Int, text: Str) {
  caption = Caption.of(text) else return toasts.show(
    "A caption can't have more than {longest_caption} characters.",
    kind: :warning,
  )

  revise(id, :caption(caption))
}

fn revise(id: Int, part: Part) { @kept.change(talk => talk.revise(id, part)) }

pub fn show(index: Size) {
  entry = @entries[index]
  drag.let_go()
  history.end_step()
  @current_id = entry.id
  stage.put(entry.slide.setting)
  if entry.slide.setting.path is not none and closed.chosen is none {
    toasts.show(
      "Slide {index + 1}'s saved path couldn't be retraced, so none is chosen.",
      kind: :warning,
    )
  }
}

// The slide that's this many on from the current one, or the first if none is current.
pub fn index_after(count: Int) -> Size? {
  index = @current_index.map(current => current + count) else 0
  if 0 <= index < @entries.size { index } else { none }
}

pub fn turn(count: Int) {
  if index_after(count) is some(index) { show(index) }
}
