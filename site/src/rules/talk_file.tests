import ./hard_walls { dented }
import ./sample_slides { plain_slide }

// This is the format that's been released, so it has to go on opening.
const good = `
  {"caption": "A", "layout": "both", "setting": {
    "scene": {"wall": "cushion", "bend": 100, "shot": {"position": 0.555, "degrees": 45}, "bounces": 4},
    "frame": {"zoom": 1, "corner": {"x": 0, "y": 0}},
    "has_twin": false, "preview": "many", "speed": "normal"}}
  `

fn file_of(slides: [Text]) -> Text { `{"slides": [` + slides.join(",") + "]}" }

fn refusal_of(text: Str) -> Text {
  _ = slides_in(text) catch refusal { return refusal.message() }
  "none"
}

expect slides_in(file_of([good])) == [plain_slide("A")]

test "forty slides read back in order, and one more is refused" {
  slides = List.filled_by(41, index => plain_slide("{index}"))
  expect slides_in(text_of(slides[..40])) == slides[..40]
  expect slides_in(text_of(slides)) fails Refusal.too_many
}

test "what's no talk is refused" {
  text = each("", "null", "[]", "\{}", `{"slides": 3}`, "[".repeat(100_000))
  expect slides_in(text) fails Refusal.no_talk
}

expect slides_in(file_of([])) fails Refusal.no_slides

test "a talk that's cut off anywhere is refused" {
  text = file_of([good, good])
  for size in 0..text.size {
    expect slides_in(text.first_bytes(size)) fails Refusal.no_talk
  }
}

test "the first slide that breaks any limit is named" {
  (from, to) = each<(Str, Text)>(
    ("cushion", dented),
    ("cushion", "oval"),
    (`"A"`, json.quote("x".repeat(101))),
    ("both", "neither"),
    ("100", "101"),
    ("0.555", "1.5"),
    ("0.555", `"NaN"`),
    ("45", "0.5"),
    (`"bounces": 4`, `"bounces": 13`),
    (`"zoom": 1`, `"zoom": 32`),
    (`"zoom": 1`, `"zoom": 0`),
    (`"x": 0`, `"x": 0.5`),
    (`"y": 0`, `"y": -0.5`),
    ("many", "all"),
    ("normal", "warp"),
    (`"has_twin": false,`, ""),
    (`"has_twin"`, `"path": [1], "has_twin"`),
    (`"has_twin"`, `"path": [1, "NaN", 3, 4], "has_twin"`),
    (good, "7"),
  )

  bad = good.replace(from, to)
  expect slides_in(file_of([good, bad, bad])) fails Refusal.bad_slide(2, _)
}

test "a refusal says what's wrong with the slide" {
  expect refusal_of(file_of([good, good.replace("cushion", dented)]))
    == "That talk can't be opened because of slide 2: wall must be a smooth, convex wall that fits the table."
  expect refusal_of(file_of([good.replace("100", "101")]))
    == "That talk can't be opened because of slide 1: bend must be 0 to 100."
}
