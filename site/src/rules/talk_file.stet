// A talk as a file, which a person may have edited.
import json { Json }
import ./slide { Slide }
import ./talk { most_slides }

data TalkFile { slides: List<Slide> }
TalkFile is Json { is_saved = true }

pub type Refusal = no_talk | no_slides | too_many | bad_slide(number: Int, why: Text)

pub fn text_of(slides: [Slide]) -> Text { json.pretty(json.encode(TalkFile { slides })) + "\n" }

// The slides are read one by one, so as to name the first that's bad.
pub fn slides_in(text: Str) -> List<Slide> fails Refusal {
  claim if succeeds { 1 <= result.size <= 40 }

  document = json.parse(text) catch _ { fail Refusal.no_talk }
  items = document.at("slides").items() catch _ { fail Refusal.no_talk }
  var slides = List<Slide>()
  for item in items {
    if slides.size == most_slides { fail Refusal.too_many }
    slide = item.decode<Slide>(accepts_non_finite: false) catch error {
      fail Refusal.bad_slide(
        slides.size + 1,
        "{error.path.cut_last('.').1 else "it"} {error.reason}",
      )
    }

    slides.push(slide)
  }

  if slides.is_empty() { fail Refusal.no_slides }
  slides
}

pub fn Refusal.message(self) -> Text {
  match self {
    :no_talk => "That file isn't a talk, or it's been cut short."
    :no_slides => "That file has no slides."
    :too_many => "That talk can't be opened, since slide {most_slides + 1} is one too many."
    :bad_slide(number, why) => "That talk can't be opened because of slide {number}: {why}."
  }
}
