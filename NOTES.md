# Notes

## Open questions
- **Should unchecked dates affect which boxes are suggested?** A box now waits for them, so a suggestion that went by the saved dates alone could make it wait longer, which rule 11 forbids. The rule is kept, and such a box isn't suggested until the dates are checked. But the server judges a late move by sealing days alone. So if someone shifts, keeps or leaves after a suggestion was shown, following it can still leave that box waiting for dates.

## Rules that always hold
Whoever starts a move is its *organizer*. The *household* is the organizer and the people whom they've let in.

1. A box's sealing day is the latest day that anyone needs anything in it.
2. A box's opening day is the earliest day that anyone wants something in it back.
3. Nobody can set, change or remove another person's dates. They go only with the whole move, which its organizer can delete once nobody else is in it.
4. While a box is sealed, its size, its things and their names and sizes don't change: nothing is added, taken out, renamed or resized. That goes for an unpacked box too.
5. Nothing is sealed away before the last day that someone needs it.
6. Only the organizer, or whoever sealed a box, can reopen it.
7. Only the organizer sets moving day, and adds, renames, resizes or removes boxes.
8. Nobody joins a household unless they've asked to and its organizer has let them in. Only they or the organizer can take them out.
9. Only the household sees or changes its boxes, things and dates. Nobody outside it is sent the move's name. Someone who has its invitation link, or is waiting to be let in, gets just the organizer's name.
10. Every thing is in one of its own household's boxes, and has at least one person's dates.
11. Following a suggestion, singly or all at once, never makes another box wait longer to be sealed.
12. A move's organizer is in its household.
13. A box keeps its number, and no other box of that move ever has it, even after the first is removed.
14. Nobody can rename a thing that has another person's dates, not even the organizer.
15. No box ever holds more than it has space for, even when people act at once.
16. "Move all" and its Undo move everything that was shown, or nothing.
17. "Done with all of it" changes everything that was listed and nothing else, or it changes nothing.
18. "Done with all of it" never makes a last day later, and never changes a day that something is wanted back.
19. No box is sealed while someone in the household could still shift a last day in it past today.
20. Find never leaves out a thing that's in the box or the room that was asked for.
21. Nobody's dates are saved on a thing whose name isn't the one that they saw.

## Other rules
- A person is in one move at a time, and can ask to join one at a time.
- An invitation link never changes. Anyone who has it may ask to join, even after being turned away or removed.
- In the address of a request to join, each character that isn't printable ASCII is shown by its code, as in `cy@ex[U+0430]mple.com`. No address is refused for that.
- An account needs an email address, so an adult lists the things of a child who has none, under the adult's own dates.
- The organizer may remove everyone else and then delete the move, with everyone's dates.
- The dates of someone who has left, or was removed, stay and count. Their things can be moved to another box, but not removed. If moving day is brought forward, such a date can keep its box open until after the move.
- Wherever the page says that such a person needs something, it marks them "(has left)", until they rejoin. Where a box would say that they haven't checked their dates, it says instead that they have left, that their dates still count, and that the organizer can move their things while the box is open.
- The organizer can hand the job to someone else in the household, and has to before leaving.
- Anyone in the household can add a thing, put their own dates on any thing, seal a box that's ready, and mark a sealed box unpacked from moving day on.
- A thing can be moved or resized by the organizer, or by anyone who has dates on it. It can be renamed or removed only by someone whose dates are the only ones on it. The page offers each only where it's allowed, and a late one is refused with the reason.
- Moving day can't be set to a day that has passed. "Today" is the day in the move's time zone, which is that of the device that started it, or UTC if we don't know that zone. It can't be changed.
- When dates are saved, the last day needed is on or before moving day, and may have passed. The first day wanted is on or after moving day.
- In a sealed box, the day that you want something back can still change, but the last day that you need it can't go past the day that the box was sealed.
- No box is sealed before its sealing day. On that day it may be, and the page first says what's needed until then.
- An open box *waits* for anyone in the household who has an unchecked last day in it that "Shift" would put after today. Its seal is refused, naming them, and the plan and the box's screen name them too. No screen calls it ready, or says that it could be sealed today. Its sealing day stays as it is, and from that day it's marked "Waiting for dates". It never waits for someone who has left.
- An empty box has no sealing or opening day, and can't be sealed. Only an empty box can be removed.
- A small, medium or large thing takes 1, 3 or 6 spaces. A small, medium or large box has 12, 24 or 36, and an unmeasured one takes anything. Forms start at a small thing and a medium box. What was saved before there were sizes is small things in unmeasured boxes.
- Adding, moving, Undo and changing either size are refused if they would overfill a box, and say how many spaces are lacking. Exactly full is fine.
- A box's screen, and its card among the boxes, show the spaces used, with a bar if it's measured. Its screen gives each thing's size.
- The things that hold a box open are those needed on its sealing day, while that's still to come. If several tie, they're all named.
- A box is *held up* if everything else in it is done with sooner. The days that could be gained are counted from today at the earliest, and so are those that moving a thing would cost another box.
- A suggested box is open, has space for the thing, and stays open at least as long as the thing is needed. Nor may it wait any longer with the thing than without it, if nobody checks their dates. Every such box is suggested, with one exception. Of two boxes that are held open until the same day, the one with more days to gain isn't suggested for the things that hold the other open, so long as the other has space for everything that holds it open. If they have as many days to gain, each is suggested for the other.
- Suggested boxes for the same room as the thing's own box come first. Rooms match whatever their capitals or outer spaces, and a blank room matches none. Within each group, boxes that needn't be opened any sooner come first, then those with the fewest things that are done with before it, and empty boxes come last.
- In the list of other boxes, those without the space come last, say "No space", and can't be chosen. Wherever a box is offered for a thing, it has its room, and its free spaces if it's measured.
- If a thing has no suggestion, but some box would be suggested if that box had the space, its advice says that the later boxes are too full.
- When several things hold up a box, its holdup card offers "Move all", if the person may move each and each finds a place. They're taken largest first, and then as the box's screen lists them. Each goes to the first of its suggested boxes that still has space after those before it.
- "Move all" first shows every thing, where it goes, and how many days sooner that box would be opened. Suggestions, days and free spaces are those of the boxes before any of the things moves. That list stays as it is while it's on the screen, even if the plan changes, and it's what is sent.
- "Move all" is refused as a whole if any one of its moves would be refused alone, or if they no longer fit together. Its Undo follows the same rule, and may cost the first box as many days as the things together did before.
- The plan shows five holdups. Those whose things all find a place, whoever may move them, come first, and each group goes by days to gain.
- Changing moving day changes nobody's dates. Each person is asked to shift or keep their own, and a box's own screen says whose haven't been checked. Until they are, the plan and the labels can give a sealing day after the move, or an opening day before it.
- After moving day changes, "Shift" moves a person's dates by as many days as it moved, though never so that something in a sealed box is needed after the day it was sealed. "Keep" changes only the dates that are now on the wrong side of moving day, to moving day.
- The screen of a box that's still in use offers "Done with all of it" to anyone in the household. It makes today the person's own last day for each thing in that box that they need after today. It leaves other people's dates alone, and doesn't seal the box. Afterward it says how many things it changed, and there's no Undo.
- It first lists those things, each with the person's own last day, in the order of the box's screen. If others need something in the box after today, it says who, what and until when, and that their dates stay. Someone who has nothing to change is told so, and has nothing to confirm.
- That list stays as it is while it's open. The whole request is refused, with the reason, if a thing has since joined the list, left it, been renamed or got another last day, even if only because days have passed. Other changes don't count, and those include other people's dates.
- "Done with all of it" is refused while the person has yet to shift or keep their dates, in any box. Other people's unchecked dates don't stop it.
- Moving a thing is refused if it's no longer in the box that the person saw it in, or if the other box would now be sealed later, or opened sooner, by more days than they were shown. Showing none means 0. Undo follows the same rule, and may cost the first box as many days as the thing did before.
- A seal is refused if, since the person saw the box's list, a thing has come, gone or been renamed, or its last day has changed, or moving day has. Removing a thing is refused if it has since been renamed, and leaving if the person is now in another move.
- Dates are refused, with the new name, if the thing's name isn't the one that it had when their form was opened. The form keeps the old name, and has to be opened afresh.
- Reopening is refused if, since the person was asked, the box has been unpacked, or is now sealed by someone else, on another day or with other things or names. A change of dates doesn't count, since that needs no new seal. A box that's already open just stays open.
- "Mark unpacked" and "It's still packed" are refused if the box is now open, or is sealed by someone else, on another day or with other things or names than the person saw. If someone has only done the same first, it succeeds.
- On Find, the whole word "box" and then a whole number, in any capitals, finds just the things in the box with that number, and those whose own name or box's name has that word and number together. Only spaces may come between the two, and leading zeros and any punctuation around them don't count. A search that names several boxes finds the things of each. Its other words narrow the list, as in any search.
- Find's Room filter offers each room that has a thing listed once, matching rooms as suggestions do. It's spelled as its lowest-numbered box has it, even an empty one, without outer spaces. Everywhere else, a box's room is as it was typed.
- A move has up to 300 boxes and 3,000 things. There's no cap on a household's people, or on one account's calls.
- A start doesn't test saved rows.
