// Saving the talk as a file, and opening one.
import widgets/toasts
import ../rules/talk_file { Refusal, slides_in, text_of }
import ./slides

pub fn save_talk() {
  text = text_of(slides.entries.map(entry => entry.slide))
  Files.download(Files.from_bytes("billiards-talk.json", "application/json", text))
}

pub action open_talk(file: File) {
  queue if running

  text = await Files.read_text(file) else return refuse(:no_talk)
  slides.replace_all(slides_in(text) catch refusal { return refuse(refusal) })
}

fn refuse(refusal: Refusal) { toasts.show(refusal.message(), kind: :error, duration: 15s) }
