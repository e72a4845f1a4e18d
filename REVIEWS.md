# Reviews

The five bugs below have since been fixed, and so have the missing figures at 1,024 by 768. The other points for the owner stand.

## 2027-01-09, of commit 3234018

### Bugs

Both break README.md's "bend the wall and the path follows", which the page itself says too. Both were seen in the built page, in Chromium.

**1. A chosen closed path is dropped without a word when the wall reaches its ellipse.**

- *Input:* On the opening table, press "3 bounces" and choose the third card, "Unstable, length 5.939", which starts at 50% and 62.28°. Take Bend down to 0% with the Left arrow key, 1% at a time. Or just press O.
- *The right answer:* The triangle stays chosen, and at 0% it's the list's one card, "Neutral, length 5.924". It exists at every Bend, and the first card, which is the same triangle turned by half a turn, does just that.
- *What it did:* By the slider, it follows as far as 1%. At 0% nothing is chosen, its outline and figures are gone, and there's no message. Five of the eight triangles go that way. With O, five of them go too, and Undo brings back the wall but not the path.
- *In a talk:* Choose Racetrack, 4 bounces and the first card, "Stable, length 7.532". Add a slide, present it and press O. The path and its "Stable, rotation 1/4, trace 0.5213" vanish at once, and are still gone at 100%, though that path can be followed all the way down by the slider. Egg's two stable paths of 4 bounces are lost by O as well.

**2. A chosen path that's taken through 0% can come back as another path, with the opposite label.**

- *Input:* On the opening table, press "3 bounces" and choose the first card, which starts at 100% and 62.28°. Take Bend down to 1% with the Left arrow key. Then press Left once and Right once.
- *The right answer:* The wall is as it was two keys ago, so the path should be too: "Stable", with a trace of 1.999996. At 0% it was still one of the circle's triangles, so nothing made it move.
- *What it did:* It shows "Unstable", with a trace of 2.000004. Each label is true of the path that's drawn, but it's a different path, so the lecturer seems to see one path change its stability on one wall.
- *With O:* On the opening table with 5 bounces, choose the tenth card, "Unstable, length 10.877", which starts at 85.84%. After Order to chaos, the chosen card is "Unstable, length 10.883".

### For the owner to decide

README.md names the first four of these gaps. Each was tried.

- **A whole rotation can be missing from the list, and the page doesn't say which.** `?scene=1.6_0_1.1314_0.5658_0_0.8_-1.1314_0.5657_-1.6_0_-1.1314_-0.5657_0_-0.8_1.1314_-0.5657~100~0.3~40~11` says "8 found", and none has the rotation 5/11. By Birkhoff's theorem there are at least two.
- **A browser that's killed loses recent slides.** Five were added over 15 seconds, and Chromium was killed 5 seconds later. Two came back, with no notice.
- **Of two saves from two tabs at one moment, one is lost.** Two tabs added a slide at the same instant, ten times, and the talk had 10 slides and not 20. It took a script to do that.
- **A slightly bent wall's paths can all be "Neutral".** Cushion at a Bend of 1% with 7 bounces, or 5% with 11, lists nothing else. The page's account of a neutral path says that it's "on the borderline", and not that it may be too close to call.
- **O does nothing after Speed has been chosen,** for as long as that menu keeps the focus, even when presenting. Page Down is made to work from any field.

### What else was tried, with no bug found

- **In Chromium:** the ticket's first case in real time; a handle held, let go outside the table, given up, and interrupted by the Guide; the zoomed ticks at eight widths from 320 to 1,920, presenting and not; the smallest table at Blur with the twin; and 880 random actions, with no error.
- **Talks:** captions typed in the middle, too long, and through an input method; deleting and undoing; Undo in two tabs; 40 slides of hand-bent walls; the same file opened twice; and files that were cut short, in UTF-16, with a byte order mark, nested deeply, or with absurd paths.
- **The mathematics:** 94 listed paths, on 33 bent walls with 2 to 12 bounces, were worked out again by a separate program. Every angle, length, trace and label agreed.
- **The rules, through tests that aren't committed:** 5,428 listed paths could all be chosen and read back as a slide's; 1,500 walls came back from their links and relaxed into ellipses; in 500 long drags under a running ball there was no panic, and no jump larger than the wall's; and no test shot in five ellipses was called chaotic, at any zoom.

## 2027-01-09, a second review, of commit 76b440a

The code is the same as above, so those two bugs stand. This looked where that review didn't.

### Bugs

All three were seen in the built page, in Chromium. The first two are about the chosen path again, but the Bend never goes near 0%.

**1. Giving up a drag, or undoing it, loses the chosen path or puts another in its place.**

- *Input:* In a window 1,400 wide, on the opening table, choose the first card, "Stable, length 6.234". Drag the top handle 30 pixels to the right, and see the path follow. Press Escape with the handle still held. Or let go, and press Undo.
- *The right answer:* The square is still chosen, with its trace of 1.7786. The wall and the shot are exactly as they were, and its card is in the list. Taking the handle back by hand does keep it.
- *What it did:* Nothing is chosen, the outline and the figures are gone, and there's no message. 20 pixels is enough. When presenting, "Stable, rotation 1/4" goes from the screen, and a slide that was unchanged before the drag is marked "changed" after it.
- *With the opposite label:* Choose Egg and its first card of 4 bounces, "Stable, length 6.855". Drag the top handle 30 pixels down, and press Escape. The chosen path is now "Unstable, length 6.855", with a trace of 2.2427 in place of 1.5789.
- *How often:* Of 40 drags of about 30 pixels that were given up, on five paths of Cushion, Egg and Racetrack, 29 ended with no path or another one. In 11 of those, it had already gone during the drag.

**2. One ordinary step of the wall can swap a stable path for an unstable one, so the page shows a loss of stability that didn't happen.** The Guide suggests just this: "Choose a stable path, and bend the wall until it turns unstable."

- *Input:* Choose Egg and its first card of 4 bounces, "Stable, length 6.855". Give the focus to the rightmost handle, and press Left once.
- *The right answer:* "Stable, length 6.828", with a trace of 1.3163, which is in the new list. README.md says "bend the wall and the path follows". Followed through that same move in 1,000 parts, the path moves smoothly, and its trace stays between 0.7 and 1.6.
- *What it did:* It shows "Unstable, length 6.843", with a trace of 5.5651, which is another path. Right then brings back Egg exactly, but with "Unstable, length 6.855" chosen.
- *By a click on the slider:* From the same start, click the middle of Bend. At 50% it shows "Unstable", with a trace of 2.0345. Fifty presses of Left reach the same wall with "Stable", and 1.9371. The same click drops Racetrack's first path of 4 bounces, which the keys keep.
- *By 1% at a time:* Choose Egg, 7 bounces and the third card, and take Bend down with Left. At 53% it's "Stable", with a trace of 1.3606, and at 52% it's "Unstable", with 2.4037. In steps of 0.01% it's still stable there, with 1.3875.

**3. Ctrl+Z in one of the shot's fields erases a slide's caption.**

- *Input:* On the opening table, press "Add slide" and type the caption "rings". Choose Egg, and add a second slide. Click in the "aimed" field, press Up to make it 46°, and press Ctrl+Z.
- *The right answer:* The angle goes back to 45°, or nothing happens. The caption was three changes ago, and README.md says "No slide changes or goes unless the lecturer asks for that."
- *What it did:* The angle stays at 46°. The first slide's caption is emptied, and that's saved at once, as a second tab showed. There's no message, though the focus moves to that caption. The Undo button brings it back, if the loss is noticed before a reload. It also happens after typing an angle, at the second Ctrl+Z.

### For the owner to decide

- **On a projector of 1,024 by 768, a slide with both pictures has no figures.** The count of bounces, "Looks chaotic", the twin's distance and a step's two angles are all hidden, in any window up to about 1,160 wide. The style sheet does that on purpose, but README.md doesn't say so, and at that size there's empty room above and below the table.
- **An unstable path can be called orderly.** Plectrum's 14th and 15th cards of 4 bounces say "A near miss grows by 13.74% on every lap", while the table says "Looks orderly, errors grow slowly at most". README.md calls that verdict an estimate, but also says that "an unstable closed path counts as chaotic". Six of the ready-made tables' paths are like that, and the other four have traces of about 2.0002 or less.
- **T changes a slide's layout to "Table"** while its layout menu still has the focus, and doesn't show the twin. It's like O in the Speed menu, above, but this change is saved.

### What else was tried, with no bug found

- **In Chromium:** numbers that are out of range, blank, or half typed before a press on the chart; Escape in the Guide and in the Speed menu while presenting; a held Page Down; a second finger or mouse button during a drag; presenting at eight sizes; a blocked worker, and a server that has gone; and five minutes at Blur with the twin and Order to chaos, in which memory stayed at 11 to 12 MB.
- **Talks:** dragging slides by mouse and by keys, giving that up, and deleting one from another tab meanwhile; coming Back to the page after another tab had added slides; a 49 MB file that's no talk, which was refused in 2 seconds; and files edited by hand, with markup or half an emoji in a caption, a reversed path, an odd zoom, or a talk inside a talk.
- **The rules, through tests that aren't committed:** each of the five bent ready-made tables lists Birkhoff's two paths for every rotation, from 2 to 12 bounces, and none of their stable paths is called chaotic. On 400 walls that had each been pulled 25 times, Bend gave exactly its share of the bends.
