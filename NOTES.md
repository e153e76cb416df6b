# Notes

## Rules that always hold
Whoever starts a move is its *organizer*. The *household* is the organizer and the people whom they've let in. Comments in the code cite these rules by number.

1. A box's sealing day is the latest day that anyone needs anything in it.
2. A box's opening day is the earliest day that anyone wants something in it back.
3. Nobody can set, change or remove another person's dates. They go only with the whole move, which its organizer can delete once nobody else is in it.
4. While a box is sealed, its size, its things and their names and sizes don't change: nothing is added, taken out, renamed or resized. That goes for an unpacked box too.
5. Nothing is sealed away before the last day that someone needs it, or while someone in the household could still shift that day past today.
6. Only the organizer, or whoever sealed a box, can reopen it.
7. Only the organizer sets moving day, and adds, renames, resizes or removes boxes.
8. Nobody joins a household unless they've asked to and its organizer has let them in. Only they or the organizer can take them out.
9. Only the household sees or changes its boxes, things and dates. Nobody outside it is sent the move's name. Someone who has its invitation link, or is waiting to be let in, gets just the organizer's name.
10. Every thing is in one of its own household's boxes, and has at least one person's dates.
11. Following a suggestion, singly or all at once, never puts another box's sealing day off, counting from today. Nor is a box suggested if the thing's unchecked dates would make it wait longer, but that's judged only when the suggestion is made.
12. A move's organizer is in its household.
13. A box keeps its number, and no other box of that move ever has it, even after the first is removed.
14. Nobody can rename a thing that has another person's dates, not even the organizer. Nor are anyone's dates saved on a thing whose name isn't the one that they saw.
15. No box ever holds more than it has space for, even when people act at once.
16. "Move all" and its Undo move everything that was shown, or nothing.
17. "Done with all of it" changes everything that was listed and nothing else, or it changes nothing. It never makes a last day later, and never changes a day that something is wanted back.
18. Find never leaves out a thing that's in the box or the room that was asked for.

## Other rules

### People
- A person is in one move at a time, and can ask to join one at a time.
- An invitation link never changes. Anyone who has it may ask to join, even after being turned away or removed.
- An account needs an email address, so an adult lists the things of a child who has none, under the adult's own dates.
- The organizer can hand the job to someone else in the household, and has to before leaving.
- Anyone in the household can add a thing, put their own dates on any thing, seal a box that's ready, and mark a sealed box unpacked from moving day on.
- A thing can be moved or resized by the organizer, or by anyone who has dates on it. It can be renamed or removed only by someone whose dates are the only ones on it. The page offers each only where it's allowed.
- The dates of someone who has left, or was removed, stay and count. Their things can be moved to another box, but not removed. If moving day is brought forward, such a date can keep its box open until after the move. Wherever the page says that they need something, it marks them "(has left)", until they rejoin.

### Days and seals
- Moving day can't be set to a day that has passed. "Today" is the day in the move's time zone, which is that of the device that started it, or UTC if we don't know that zone. It can't be changed.
- When dates are saved, the last day needed is on or before moving day, and may have passed. The first day wanted is on or after moving day.
- A box may be sealed on its sealing day, and the page first says what's needed until then.
- In a sealed box, the day that you want something back can still change, but the last day that you need it can't go past the day that the box was sealed.
- An empty box has no sealing or opening day, and can't be sealed. Only an empty box can be removed.

### Space
- A small, medium or large thing takes 1, 3 or 6 spaces. A small, medium or large box has 12, 24 or 36, and an unmeasured one takes anything. Forms start at a small thing and a medium box. What was saved before there were sizes is small things in unmeasured boxes.
- Adding, moving, Undo and changing either size are refused if they would overfill a box, and say how many spaces are lacking.
- A box's screen, and its card among the boxes, show the spaces used, with a bar if it's measured. Its screen gives each thing's size.

### Unchecked dates
Changing moving day changes nobody's dates. They're *unchecked* until their owner shifts or keeps them, which each person is asked to do. Until then, the plan and the labels can give a sealing day after the move, or an opening day before it.
- "Shift" moves a person's dates by as many days as moving day moved, though never so that something in a sealed box is needed after the day it was sealed. "Keep" changes only the dates that are now on the wrong side of moving day, to moving day.
- An open box *waits* for anyone in the household who has an unchecked last day in it that "Shift" would put after today. Its seal is refused, naming them, and the plan and the box's screen name them too. No screen calls it ready, or says that it could be sealed today. From its sealing day on, it's marked "Waiting for dates".
- A box's screen also names everyone else who has unchecked dates in it. Of someone who has left, it says that they have, that their dates still count, and that the organizer can move their things while the box is open.

### Holdups
- The things that hold a box open are those needed on its sealing day, while that's still to come. If several tie, they're all named.
- A box is *held up* if everything else in it is done with sooner. The days that could be gained are counted from today at the earliest, and so are those that moving a thing would cost another box.
- The plan shows five holdups. Those whose things all find a place, whoever may move them, come first, and each group goes by days to gain.

### Suggestions
A box is suggested for a thing if it's open, has space for it, stays open at least as long as the thing is needed, and would wait no longer with the thing than without it if nobody checked their dates.
- There's one exception. Of two boxes that are held open until the same day, the one with more days to gain isn't suggested for the things that hold the other open, so long as the other has space for everything that holds it open. If they have as many days to gain, each is suggested for the other.
- Those for the same room as the thing's own box come first. Rooms match whatever their capitals or outer spaces, and a blank room matches none. Within each group, boxes that needn't be opened any sooner come first, then those with the fewest things that are done with before it, and empty boxes come last.
- Wherever a box is offered for a thing, it has its room, and its free spaces if it's measured. In the list of other boxes, those without the space come last, say "No space", and can't be chosen. If no box is suggested, but one would be if it had the space, the advice says that the later boxes are too full.
- When several things hold up a box, its card offers "Move all", if the person may move each and each finds a place. They're taken largest first, and then as the box's screen lists them. Each goes to the first of its suggested boxes that still has space after those before it. The page first shows every thing, where it goes, and how many days sooner that box would be opened. Suggestions, days and free spaces are those of the boxes before any of the things moves.

### "Done with all of it"
The screen of a box that's still in use offers this to anyone in the household. It makes today the person's own last day for each thing in that box that they need after today, and doesn't seal the box.
- It's refused while the person has unchecked dates of their own, in any box.
- It first lists those things, each with the person's own last day, in the order of the box's screen. If others need something in the box after today, it says who, what and until when, and that their dates stay. Someone who has nothing to change is told so, and has nothing to confirm.
- Afterward it says how many things it changed, and there's no Undo.

### Late requests
The plan can change after someone has read it, and before their request arrives. The request is then refused, with the reason, if it's no longer allowed, or if what they went by has changed as this table says. The lists of "Move all" and "Done with all of it" stay as they are while they're open, and are what's sent.

| Request | It's refused if |
|-|-|
| Moving a thing | It's no longer in the box that they saw it in. Or the other box's sealing day would now be later, or its opening day sooner, by more days than they were shown. Showing none means 0. |
| "Move all" | Any one of its moves would be refused alone, or they no longer fit together. |
| Undo | Moving the things back would be refused. It may cost the first box as many days as they together did before. |
| Saving dates | The thing's name isn't the one that it had when the form was opened. The refusal gives the new name. The form keeps the old one, and has to be opened afresh. |
| Removing a thing | It has been renamed. |
| "Done with all of it" | A thing has joined the list, left it, been renamed or got another last day, even if only because days have passed. Nothing else counts, not even other people's dates. |
| Sealing | A thing has come, gone or been renamed, or its last day has changed, or moving day has. |
| Reopening | The box has been unpacked, or has *another seal*: it's sealed by someone else, on another day, or with other things or names. A change of dates doesn't count. A box that's already open just stays open. |
| "Mark unpacked" and "It's still packed" | The box is open, or has another seal. If someone has only done the same first, it succeeds. |
| Leaving | The person is now in another move. |

### Find
- The whole word "box" and then a whole number, in any capitals, finds just the things in the box with that number, and those whose own name or box's name has that word and number together. Only spaces may come between the two, and leading zeros and any punctuation around them don't count. A search that names several boxes finds the things of each. Its other words narrow the list.
- The Room filter offers each room that has a thing listed once, matching rooms as suggestions do. It's spelled as its lowest-numbered box has it, even an empty one, without outer spaces.
