# Reviews

## 2027-01-09, of commit 3234018

### Bugs

Both break README.md's "bend the wall and the path follows", which the page itself says too. Both were seen in the built page, in Chromium.

**1. A chosen closed path is dropped without a word when the wall reaches its ellipse.**

- *Input:* On the opening table, press "3 bounces" and choose the third card, "Unstable, length 5.939", which starts at 50% and 62.28°. Take Bend down to 0% with the Left arrow key, 1% at a time. Or just press O.
- *The right answer:* The triangle stays chosen, and at 0% it's the list's one card, "Neutral, length 5.924". It exists at every Bend, and the first card, which is the same triangle turned by half a turn, does just that.
- *What it did:* By the slider, it follows as far as 1%. At 0% nothing is chosen, its outline and figures are gone, and there's no message. Five of the eight triangles go that way. With O, five of them go too, and Undo brings back the wall but not the path.
- *In a talk:* Choose Racetrack, 4 bounces and the first card, "Stable, length 7.532". Add a slide, present it and press O. The path and its "Stable, rotation 1/4, trace 0.5213" vanish at once, and are still gone at 100%, though that path can be followed all the way down by the slider. Egg's two stable paths of 4 bounces are lost by O as well.

**2. A chosen path that's taken through 0% can come back as another path, with the opposite label.**

- *Input:* On the opening table, press "3 bounces" and choose the first card, which starts at 100% and 62.28°. Take Bend down to 1% with the Left arrow key. Then press Left once and Right once.
- *The right answer:* The wall is as it was two keys ago, so the path should be too: "Stable", with a trace of 1.999996. At 0% it was still one of the circle's triangles, so nothing made it move.
- *What it did:* It shows "Unstable", with a trace of 2.000004. Each label is true of the path that's drawn, but it's a different path, so the lecturer seems to see one path change its stability on one wall.
- *With O:* On the opening table with 5 bounces, choose the tenth card, "Unstable, length 10.877", which starts at 85.84%. After Order to chaos, the chosen card is "Unstable, length 10.883".

### For the owner to decide

README.md names the first four of these gaps. Each was tried.

- **A whole rotation can be missing from the list, and the page doesn't say which.** `?scene=1.6_0_1.1314_0.5658_0_0.8_-1.1314_0.5657_-1.6_0_-1.1314_-0.5657_0_-0.8_1.1314_-0.5657~100~0.3~40~11` says "8 found", and none has the rotation 5/11. By Birkhoff's theorem there are at least two.
- **A browser that's killed loses recent slides.** Five were added over 15 seconds, and Chromium was killed 5 seconds later. Two came back, with no notice.
- **Of two saves from two tabs at one moment, one is lost.** Two tabs added a slide at the same instant, ten times, and the talk had 10 slides and not 20. It took a script to do that.
- **A slightly bent wall's paths can all be "Neutral".** Cushion at a Bend of 1% with 7 bounces, or 5% with 11, lists nothing else. The page's account of a neutral path says that it's "on the borderline", and not that it may be too close to call.
- **O does nothing after Speed has been chosen,** for as long as that menu keeps the focus, even when presenting. Page Down is made to work from any field.

### What else was tried, with no bug found

- **In Chromium:** the ticket's first case in real time; a handle held, let go outside the table, given up, and interrupted by the Guide; the zoomed ticks at eight widths from 320 to 1,920, presenting and not; the smallest table at Blur with the twin; and 880 random actions, with no error.
- **Talks:** captions typed in the middle, too long, and through an input method; deleting and undoing; Undo in two tabs; 40 slides of hand-bent walls; the same file opened twice; and files that were cut short, in UTF-16, with a byte order mark, nested deeply, or with absurd paths.
- **The mathematics:** 94 listed paths, on 33 bent walls with 2 to 12 bounces, were worked out again by a separate program. Every angle, length, trace and label agreed.
- **The rules, through tests that aren't committed:** 5,428 listed paths could all be chosen and read back as a slide's; 1,500 walls came back from their links and relaxed into ellipses; in 500 long drags under a running ball there was no panic, and no jump larger than the wall's; and no test shot in five ellipses was called chaotic, at any zoom.
