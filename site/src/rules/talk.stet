// A talk's slides in their order, and all the ways that they can change. Each way claims exactly
// what the slides become, so none that wasn't asked for can change or go.
import json { Json }
import ./slide { Slide }

pub const most_slides = 40

// A slide is asked for by its id, since another tab may have moved it.
pub data Entry { key id: Int, slide: Slide }

pub type Talk { pub readonly entries: List<Entry>, next_id: Int }
  claim @entries.size <= 40
  // An id stands for just one slide.
  claim every entry in @entries { entry.id < @next_id }
  // allow(slow-guard): there are at most 40.
  claim every later in 0..@entries.size {
    every earlier in 0..later { @entries[earlier].id != @entries[later].id }
  }

  // Nor is one ever used again.
  claim every method { @next_id >= old @next_id }

pub Talk is Json

pub fn Talk.new() -> Talk { Talk { entries: [], next_id: 1 } }

pub fn Talk.index_of(self, id: Int?) -> Size? {
  claim if result is some(index) {
    index < @entries.size and some(@entries[index].id) == id
  } else {
    every entry in @entries { some(entry.id) != id }
  }

  @entries.find_where(entry => some(entry.id) == id)
}

// The slide goes last if there's no such slide as `after`. Gives its id, unless the talk is full.
pub fn Talk.add(edit self, slide: Slide, after: Int?) -> Int? {
  spec was = old @entries
  spec place = if old @index_of(after) is some(index) { index + 1 } else { was.size }
  claim (result is none) == (was.size == 40)
  claim if result is some(id) {
    identical(@entries, was[..place] + [Entry { id, slide }] + was[place..])
  } else {
    identical(self, old self)
  }

  if @entries.size >= most_slides { return none }
  at = @index_of(after).map(index => index + 1) else @entries.size
  @entries.insert(at, Entry { id: @next_id, slide })
  @next_id += 1
  @next_id - 1
}

pub fn Talk.delete(edit self, id: Int) {
  spec was = old @entries
  claim if old @index_of(id) is some(index) {
    identical(@entries, was[..index] + was[index + 1..])
  } else {
    identical(self, old self)
  }

  if @index_of(id) is some(index) { _ = @entries.remove(index) }
}

// Nothing moves if there's no such place.
pub fn Talk.move(edit self, id: Int, place: Int) {
  spec was = old @entries
  claim if old @index_of(id) is some(index) and 0 <= place < was.size {
    @entries.size == was.size
      and identical(@entries[place], was[index])
      and identical(@entries[..place] + @entries[place + 1..], was[..index] + was[index + 1..])
  } else {
    identical(self, old self)
  }

  from = @index_of(id) else return
  if not (0 <= place < @entries.size) { return }
  entry = @entries.remove(from)
  @entries.insert(place, entry)
}

// One part of a slide, so that a change to it leaves the rest as another tab last had them.
pub type Part = caption(slide.Caption) | layout(slide.Layout) | setting(slide.Setting)

pub fn Talk.revise(edit self, id: Int, part: Part) {
  claim @entries.size == old @entries.size and every index, was in old @entries {
    @entries[index].id == was.id
      and identical(
        @entries[index].slide,
        if was.id != id {
          was.slide
        } else {
          match part {
            :caption(caption) => Slide { ..was.slide, caption }
            :layout(layout) => Slide { ..was.slide, layout }
            :setting(setting) => Slide { ..was.slide, setting }
          }
        },
      )
  }

  index = @index_of(id) else return
  match part {
    :caption(caption) => @entries[index].slide.caption = caption
    :layout(layout) => @entries[index].slide.layout = layout
    :setting(setting) => @entries[index].slide.setting = setting
  }
}

// The new slides get new ids, so none is taken for one that it replaced.
pub fn Talk.replace(edit self, slides: [Slide]) {
  require slides.size <= most_slides
  claim @entries.size == slides.size
  claim every index, entry in @entries { identical(entry.slide, slides[index]) }

  entries =
    List.filled_by(slides.size, index => Entry { id: @next_id + index, slide: slides[index] })
  self = Talk { entries, next_id: @next_id + slides.size }
}

// Undoes or redoes a change that led between two talks. It's refused unless the slides are still as
// that change left them, since it would otherwise erase what another tab has done.
pub fn Talk.retake(edit self, from: Talk, to: Talk) -> Bool {
  claim result == (old @entries == from.entries)
  claim if result { identical(@entries, to.entries) } else { identical(self, old self) }

  if @entries != from.entries { return false }
  self = Talk { entries: to.entries, next_id: max(@next_id, to.next_id) }
  true
}
