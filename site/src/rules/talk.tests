import ./sample_slides { plain_slide }

fn captions(talk: Talk) -> Text { talk.entries.map(entry => entry.slide.caption).join("") }

// The slides have the ids 1, 2 and 3.
fn abc() -> Talk {
  var talk = Talk()
  for caption in ["A", "B", "C"] { _ = talk.add(plain_slide(caption), none) }
  talk
}

test "a slide goes after the one that's named, or else last" {
  (after, order) = each<(Int?, Str)>((1, "ADBC"), (3, "ABCD"), (none, "ABCD"), (9, "ABCD"))
  var talk = abc()
  expect talk.add(plain_slide("D"), after) == 4 and captions(talk) == order
}

test "a slide moves to any place in the talk, and no further" {
  (id, place, order) =
    each((1, 1, "BAC"), (1, 2, "BCA"), (3, 0, "CAB"), (1, -1, "ABC"), (3, 3, "ABC"))
  var talk = abc()
  talk.move(id, place)
  expect captions(talk) == order
}

test "a deleted slide's id isn't used again, so a late change to it touches no other" {
  var talk = abc()
  talk.delete(3)
  _ = talk.add(plain_slide("D"), none)
  talk.revise(3, :caption("late"))
  talk.delete(3)
  talk.revise(2, :caption("b"))
  expect captions(talk) == "AbD"
}

test "a saved talk that has an id twice can't be read" {
  saved = json.encode(abc())
  expect json.try_decode<Talk>(saved) == abc()
  expect json.try_decode<Talk>(saved.replace(`"id":2`, `"id":1`)) is none
}
