// The talk, which the browser keeps for all its tabs, and the slide that's current in this one.
import storage
import widgets/toasts
import ../rules/cycle { is_same_path }
import ../rules/slide { Caption, Layout, Setting, Slide, longest_caption }
import ../rules/talk { Part, Talk, most_slides }
import ./chosen
import ./history
import ./stage

// What a change is about, as it was before it or after. A part that it leaves alone is none.
pub data State { current_id: Int?, talk: Talk? = none, setting: Setting? = none }
pub data Change { before: State, after: State }

live kept = storage.slot("talk", Talk(), shows_notice: false)
pub var current_id: Int? = none

pub live entries = @kept.value.entries
pub live is_unkept = @kept.has_failed
pub live is_unreadable = @kept.is_unreadable

// No slide is current once it has been deleted, in this tab or another.
pub live current_index = @kept.value.index_of(@current_id)
pub live current: Slide? = if @current_index is some(index) { @entries[index].slide } else { none }

live saved_setting = @current?.setting
live saved_points = @saved_setting?.retraced().cycles.first()?.points else []

// A path that has followed the wall away and back is the same path, though its last digits aren't.
live has_saved_path = if chosen.path is some(cycle) {
  is_same_path(cycle.points, @saved_points)
} else {
  @saved_points.is_empty()
}

pub live is_changed = @saved_setting is some(saved)
  and not (@has_saved_path and Setting { ..stage.setting, path: saved.path } == saved)

pub fn number_of(id: Int) -> Int? { @kept.value.index_of(id).map(index => index + 1) }

pub fn add() {
  slide = Slide { caption: "", layout: :both, setting: stage.setting }
  change = edit_talk((talk, id) => id = talk.add(slide, id) else id)
  if change.before == change.after {
    return toasts.show("A talk can't have more than {most_slides} slides.", kind: :warning)
  }

  carry_out(change)
}

pub fn delete(id: Int) { carry_out(edit_talk((talk, _) => talk.delete(id))) }
pub fn move(id: Int, place: Int) { carry_out(edit_talk((talk, _) => talk.move(id, place))) }
pub fn update(id: Int) { carry_out(revise(id, :setting(stage.setting))) }
pub fn set_layout(id: Int, layout: Layout) { carry_out(revise(id, :layout(layout))) }

pub fn set_caption(id: Int, text: Str) {
  caption = Caption.of(text) else return toasts.show(
    "A caption can't have more than {longest_caption} characters.",
    kind: :warning,
  )

  history.record_typing(id, revise(id, :caption(caption)))
}

fn revise(id: Int, part: Part) -> Change { edit_talk((talk, _) => talk.revise(id, part)) }

// Changes the newest saved talk, which may be another tab's. The closure also gets the current
// slide's id, to change if it likes.
fn edit_talk(make_change: pure fn(edit Talk, edit Int?)) -> Change {
  first_id = @current_id
  @kept.change(talk => {
    before = State { current_id: first_id, talk }
    var id = first_id
    make_change(edit talk, edit id)
    Change { before, after: State { current_id: id, talk } }
  })
}

// Replaces the talk and shows its first slide, as one step.
pub fn replace_all(slides: [Slide]) {
  var change = edit_talk((talk, id) => {
    talk.replace(slides)
    id = talk.entries[0].id
  })

  change.before.setting = stage.setting
  change.after.setting = slides[0].setting
  carry_out(change)
}

pub fn show(index: Size) {
  entry = @entries[index]
  before = State { current_id: @current_id, setting: stage.setting }
  after = State { current_id: entry.id, setting: entry.slide.setting }
  carry_out(Change { before, after })
}

fn carry_out(change: Change) {
  history.record(change)
  enter(change.after)
}

// Undoes or redoes a change.
pub fn retake(from: State, to: State) {
  if from.talk is some(was) and to.talk is some(wanted) {
    if not @kept.change(talk => talk.retake(was, wanted)) {
      toasts.show("Another tab has changed the talk since, so its slides are left as they are.")
    }
  }

  enter(to)
}

fn enter(state: State) {
  @current_id = state.current_id
  if state.setting is some(setting) { stage.put(setting) }
}

// The slide that's this many on from the current one, or the first if none is current.
pub fn index_after(count: Int) -> Size? {
  index = @current_index.map(current => current + count) else 0
  if 0 <= index < @entries.size { index } else { none }
}

pub fn turn(count: Int) {
  if index_after(count) is some(index) { show(index) }
}
