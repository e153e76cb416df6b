# Reviews

## 2027-01-08, at 304bc7a
One small bug, in the search. I found no lost data, leak or panic, and no wrong sealing or opening day.

### The bug
**Searching Find for "Box 3" misses what's in box 3, and can list another box's things instead.**
- **Input.** The move is on February 7, 2027. Box 1, "Toy box", has Lego, needed until January 18 and wanted back on February 13. Box 3, "Last morning", has a kettle, with February 7 for both days. On Find, type `Box 3`.
- **Right answer.** The kettle. Its row reads "Kettle, Box 3", and that's what every screen calls the box.
- **What it did.** It listed just the Lego, which is in box 1. `kettle box 3` found nothing. With the tests' `busy_family()`, `Box 3` and `Box 6` find nothing either, though both boxes have things in them.

### For the owner to decide
NOTES.md or README.md allows each of these. I tried each, and each could hurt someone.
1. **After a move is put off, a thing can be taped in while it's still in use.** Bo needs his toothbrush until moving day, March 20. The move goes to the 27th, and he hasn't checked his dates. On the 20th the plan says "Get the tape", and Ann can seal it, with only the question's last sentence to warn her. When Bo then shifts his dates, that one stays on the 20th, and he isn't told.
2. **Someone who has left can hold the last box open until after the move.** Bo needs a saw until February 6, and is removed. The move is brought forward to January 18. The saw can be moved but not removed, so some box can't be sealed until February 6.
3. **"Done with all of it" leaves a box in use if someone else needs something in it.** The page says so first. This is the open question in NOTES.md.
4. **"Shift" takes back "Done with all of it".** Ann is done with a box on March 1, the move is put off by a week, and she shifts her dates. She now needs those things until March 8.
5. **The organizer can remove everyone and delete the move,** with their dates, and it can't be undone.
6. **Someone who was removed can ask to join again,** by a link that can't be changed.
7. **One account can slow other households.** While one fetched a plan of 3,000 things on 32 connections, another's plan took 56 ms in place of 2.

### Smaller things
- At 390 by 700 px, "Move all" with seven things or more opens scrolled to its end. The question is out of sight, and with ten, so are the first two things.
- At 360 px, the big sealing day on a box's screen splits, as "Thu, Jan / 28".

### What I tried
- **The built server:** a visitor, another household and a removed member; a repeated request; 16 requests at once for a box's last spaces; four "Done with all of it" at once, and one that listed another person's things; and a kill and restart. With its data file cut short, it either refused to start or logged what it had dropped.
- **The built page, in Chromium:** 25 random plans, whose days, holdups and suggestions matched a separate model; the main screens at 360 px; a date typed key by key; and labels printed in dark mode.
- **300 boxes and 3,000 things,** spread out, all in one box, and in two that tie. The slowest screen took 3.5 seconds. Moving 2,999 things, undoing that, being done with the box and sealing it each took under 3.
- **Scenes:** a page left open over midnight; double presses; two moves and then Undo; lost, late and offline requests; a restart or a new moving day while a list was open; dates edited in two tabs; blank and HTML names; the year 9999; and odd addresses.
