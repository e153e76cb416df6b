# Reviews

## 2027-01-08, at 304bc7a
One small bug, in the search. I found no lost data, leak or panic, and no wrong sealing or opening day.

### The bug
**Searching Find for "Box 3" misses what's in box 3, and can list another box's things instead.**
- **Input.** The move is on February 7, 2027. Box 1, "Toy box", has Lego, needed until January 18 and wanted back on February 13. Box 3, "Last morning", has a kettle, with February 7 for both days. On Find, type `Box 3`.
- **Right answer.** The kettle. Its row reads "Kettle, Box 3", and that's what every screen calls the box.
- **What it did.** It listed just the Lego, which is in box 1. `kettle box 3` found nothing. With the tests' `busy_family()`, `Box 3` and `Box 6` find nothing either, though both boxes have things in them.

### For the owner to decide
NOTES.md or README.md allows each of these. I tried each, and each could hurt someone.
1. **After a move is put off, a thing can be taped in while it's still in use.** Bo needs his toothbrush until moving day, March 20. The move goes to the 27th, and he hasn't checked his dates. On the 20th the plan says "Get the tape", and Ann can seal it, with only the question's last sentence to warn her. When Bo then shifts his dates, that one stays on the 20th, and he isn't told.
2. **Someone who has left can hold the last box open until after the move.** Bo needs a saw until February 6, and is removed. The move is brought forward to January 18. The saw can be moved but not removed, so some box can't be sealed until February 6.
3. **"Done with all of it" leaves a box in use if someone else needs something in it.** The page says so first. This is the open question in NOTES.md.
4. **"Shift" takes back "Done with all of it".** Ann is done with a box on March 1, the move is put off by a week, and she shifts her dates. She now needs those things until March 8.
5. **The organizer can remove everyone and delete the move,** with their dates, and it can't be undone.
6. **Someone who was removed can ask to join again,** by a link that can't be changed.
7. **One account can slow other households.** While one fetched a plan of 3,000 things on 32 connections, another's plan took 56 ms in place of 2.

### Smaller things
- At 390 by 700 px, "Move all" with seven things or more opens scrolled to its end. The question is out of sight, and with ten, so are the first two things.
- At 360 px, the big sealing day on a box's screen splits, as "Thu, Jan / 28".

### What I tried
- **The built server:** a visitor, another household and a removed member; a repeated request; 16 requests at once for a box's last spaces; four "Done with all of it" at once, and one that listed another person's things; and a kill and restart. With its data file cut short, it either refused to start or logged what it had dropped.
- **The built page, in Chromium:** 25 random plans, whose days, holdups and suggestions matched a separate model; the main screens at 360 px; a date typed key by key; and labels printed in dark mode.
- **300 boxes and 3,000 things,** spread out, all in one box, and in two that tie. The slowest screen took 3.5 seconds. Moving 2,999 things, undoing that, being done with the box and sealing it each took under 3.
- **Scenes:** a page left open over midnight; double presses; two moves and then Undo; lost, late and offline requests; a restart or a new moving day while a list was open; dates edited in two tabs; blank and HTML names; the year 9999; and odd addresses.

## 2027-01-08, at 220fbf2
This looked where the review above didn't: accounts and mail, real presses and typing in Chromium, Find's filters, and undoing a change of moving day. Two bugs. I found no panic, and no wrong sealing or opening day. The code hasn't changed since that review, so its bug is still open.

### The bugs
**1. A stranger's request to join can look exactly like a family member's, address and all.**
- **Input.** Ann expects Bo, whose address is `bo@example.com`. A stranger has the invitation link, as anyone who was removed does, and gets mail at the domain `xn--exmple-4nf.com`. They post to `/_calls/account/join` with the name "Bo" and the address `bo@ex\u0430mple.com`, whose "a" is Cyrillic, and then ask to join. This takes a direct call, since Chromium's form sends the `xn--` spelling.
- **Right answer.** Ann can see that it isn't Bo's address, or else the address is refused. It's all that she has to go by, and src/account.stet says that it's confirmed so that a stranger can't be let in on someone else's.
- **What it did.** It mailed the code to the `xn--` domain, and Household showed "Bo asked to join, bo@example.com". With the real Bo asking too, the two rows looked the same in a screenshot. One press of "Let in" gave such an account the whole plan, and after that no address is shown.

**2. Find's Room filter splits one room into several, and leaves things out.**
- **Input.** Box 1 goes to `Kitchen` and has a kettle. Box 2 goes to `kitchen` and has a wok. Box 3 goes to `Kitchen `, with a space at the end, and has mugs. On Find, press Room and tick "Kitchen".
- **Right answer.** One choice for the kitchen, which lists all three things. NOTES.md says, of suggestions, that "rooms match whatever their capitals or outer spaces".
- **What it did.** It offered "kitchen", "Kitchen" and "Kitchen", and each listed just one thing.

### For the owner to decide
I tried each of these, and none breaks a written rule.
1. **A mistyped moving day, and then "Keep", loses dates for good.** The move is on February 7. Bo needs Lego until January 18 and wants it back on February 17. Ann saves March 10 by mistake, Bo presses "Keep my dates", and she puts the day right. Keeping again has him want it back on March 10. Shifting makes his dates December 18 and February 7. Neither restores them, and there's no Undo.
2. **"Shift" can put a last day in the past, without saying so.** On January 8, Cy needs textbooks until January 18. The move is brought forward by two weeks, and Cy shifts. They're now needed until January 4, and the plan tells the household to "Get the tape".
3. **Two members with one name can't be told apart.** Household lists "Sam" and "Sam", with no addresses, so the organizer has to guess which to remove or hand over to. Nobody can change their name.

### Smaller things
- At 360 px, a thing whose name is one long word, such as a 39-character web address, pushes the Undo for its move mostly off the screen.
- Going Back from a box to Find clears the search.
- On a slow connection, pressing "Done with it" and typing the next thing's name while the last was being added left "Last day I need it" blank.

### What I tried
All of it was on the built server and page, apart from the last line.
- **Accounts:** joining with a taken address, another address's code, and odd or differently capitalized addresses; changing a password; a reset link across a restart, and used twice; 30 wrong passwords; a post from another origin; and signing out, Back and a change of user on a shared browser, with typing unsent.
- **Running it:** a small local mail relay, a dead one and missing settings; a second server on the same data; and the data folder behind a link, and replaced while in use.
- **Presses and typing:** double clicks on "Let in" and "Move it", where another row's button slides under the pointer; a two-digit year; typing ahead with up to 3 seconds of lag; and a dates form left open while its row moved, its box was sealed or moving day changed.
- **Places and screens:** today's date in all 418 of Chromium's time zones; six browser languages and zones; searching with accents and curly quotes; invisible names; eight screens at 320 px with long names; and three printed pages of labels.
- **Six people's dates on each of 3,000 things,** in 300 measured boxes. Each screen, and "Shift", took under a second.
- **Scenes after moving day:** sealing late, unpacking, reopening, and putting off a move that was already unpacked.
