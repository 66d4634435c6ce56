# The Rhyming Curse

This is a word puzzle in a web page, for people who like rhymes. You're a cursed traveler, crossing eighteen rooms where things are whatever their names say. A spell swaps one ending for another on everything that rhymes, so a cat and a bat become a coat and a boat. Boats float, goats eat hedges and moats block the way. Reach each door in as few spells as you can, and then make rooms of your own to send to friends.

## Start it and play

You need Stet, and Node 22.15 or later. Run this in the project's folder, and open http://127.0.0.1:8080.

    stet run --watch

Room 1 opens. Here `@` is you, `#` is wall and `~` is water.

    #  .  .  #    ~     ~  .  #
    .  .  .  #    ~     ~  .  .
    @  .  .  cat  ~bat  ~  .  door
    .  .  .  #    ~     ~  .  .
    #  .  .  #    ~     ~  .  #

1. The rhyme -at is already chosen. Under "…so that it ends in", click **-air**. The page says "The cat would become “care”, which isn't in the book. Nothing changes." That try was free.
2. Click **-oat**. The page says "cat → coat, bat → boat."
3. Press the right arrow four times, to walk over the coat and into the boat.
4. Press it three more times, to row across and reach the door. You earn three stars, and the card says "You cast 1 spell. It can't be done in fewer."

Every room goes like that: choose a rhyme that's in it, and then a new ending. Walk with the arrow keys or WASD, or click or tap a square. Walk into a thing to push it, and step into one that's afloat to row it. Z undoes, R restarts, H gives a hint, B opens the book of 67 nouns and M shows the rooms.

To make a room, open Rooms and then the Workshop. Choose what to put down, and then a square. Tab reaches the squares, the arrow keys move among them, Enter or Space paints one and Z undoes. Press Check, and you can then play, save or share it.

## The rules

### What must always hold

- A spell changes every thing in its rhyme group or none, and each thing keeps its opening sound.
- A spell is allowed only when every new word is in the book. A refusal names the first word that failed, and costs nothing.
- Rhymes and openings go by the sounds that the book lists, whatever the spelling. A note rhymes with a boat, and a gear doesn't rhyme with a bear.
- A room that opens has a hint at its start. Obeying a hint and each one after it leads out, in no more spells than it promised.
- A made room can be played, saved or shared only if it has a way out in the spells shown. That number is called a par only if it's the fewest possible.
- A link opens exactly the room that was shared.
- A link or saved room that once opened always opens, as the same room. So a search's limit is never lowered, and it never changes the order in which it tries things.
- Nothing done with made rooms changes the eighteen rooms or their scores.

### Playing

- Nouns of one kind behave exactly alike. Ghee is pushed like a pea, a knee won't budge like a cat, a mere is water like a bog, a mite eats plants like a goat, and a seer opens gates like a key.
- The door is a noun like any other, so it can be changed, moved, sunk or made.
- After each spell, push or row, whatever is in water sinks, unless it floats, hovers or is water itself. Then grazers eat the plants beside them, and keys and seers open the gates beside them. A thing that's gone no longer belongs to a rhyme group.
- A step into danger is refused, but a spell isn't. One that sinks your boat or puts a bear beside you has to be undone.
- A room opens with a rhyme chosen. The choice follows its things through a spell, or the undoing of a Restart. If the last of them goes, no spell is cast until you choose again, however it came to be chosen, and even if other things have the ending that was just cast.
- A refused word is spelled from its two sounds, as in "hoat", except for care, dale, dare, dote, gore, he, height, here, lore, me, more, near, nor, pour, rare, rear, rote and trait.
- Only spells are counted, and Undo gives them back. Par earns three stars, one more spell earns two, and any other way out earns one. Hints are free, and every room is open from the start.
- The browser remembers your best scores. A reload comes back to the room that was last opened in any tab, even a made room that isn't saved.

### Making a room

- A draft starts from an empty floor or a copy of any room, and survives a reload. Undo takes back edits, including a fresh start, but none from before a reload or an edit in another tab.
- Each square is floor, wall or water. A room has up to eight things, one to a square and none in a wall, and one traveler, on empty floor.
- A noun or a wall replaces the thing on its square, while floor or water goes under it. Nothing can be put on the traveler.
- A title has 1 to 40 characters, as a reader would count them, and can't be all spaces.

### Checking a room

- Check refuses a room where something would sink, be eaten or open before the first move, or where the traveler starts in danger. It names the thing and marks its square. It also refuses a room that needs no spell or has no way out. The verdict is the same in the Workshop as for a link, and on every device.
- A change to any square drops the verdict, and stops a check that's running. A new title does neither.
- A check searches with the whole book first. If that reaches its limit, and the room has only the original 62 nouns, it repeats the searches by which earlier versions passed rooms. One keeps to those 62, and the other also allows a new noun that sinks at once. If none finds a way out, the room is too tangled to check.
- A way out from those later searches is a par if the first had ruled out anything shorter. Otherwise the room shows "best known 4" wherever it would show "par 4". Stars go by that number, and fewer spells also earn three, without changing it. Such a room is played with the whole book, and is saved and shared like any other.
- A hint in a made room searches in the same way, and can only give up once you've left the ways out that the check and earlier hints found. Hints in the eighteen never give up.

### Saving and sharing a room

- Saved rooms are listed under "My rooms". They don't count toward the 54 stars, and are never offered as the next room.
- Saving an edit replaces the room, and a draft that's saved as a new room is from then on an edit of it. To keep both, start from a copy.
- Saving a layout that's already listed only gives it the new title. So an edit that's given another saved room's layout only renames that other room, and the edited one stays as it was.
- A best score belongs to the layout, saved or not. Renaming keeps it, and changing any square starts afresh.
- Edit asks before it replaces the draft, unless the draft's squares are those of a saved room or of the untouched empty floor. Cancel changes nothing, and after a yes Undo can bring the draft back.
- Delete asks first, and takes the room's score too. If the room was in play, the page goes back to one of the eighteen.
- A link holds the whole room and its title. Opening it leaves the draft alone, and lists the room only if you save it. One that's cut short, can't be read or fails the check gets a message that says why, and changes nothing.
- A saved room is checked afresh whenever it's opened, as a link is, since a new noun could lower its par. If the book has grown since its par was found, the list shows no par or stars until then. Its best score is kept, and is judged by the new number.

## Limits

- Moves in a room aren't kept. A reload, or a visit to another room, starts it afresh.
- Undo goes back 1,000 moves, or 1,000 edits in the Workshop. Every step is a move, so after that many only Restart gives an earlier spell back.
- Play by screen reader alone isn't promised. The room's description has the traveler and each thing, and spells, refusals and blocked steps are announced. A plain step, push or row isn't, and nothing says where the walls, the river, the guarded squares or a hint's marked square are.
- In a made room, a search gives up once it has found 50,000 positions, and a check makes up to three searches. A position is one arrangement of the things, with all the squares that the traveler can then walk to. Each of the eighteen takes under 800 from its start.
- On a desktop, most tangled rooms got their verdict in 1 to 3 seconds. The slowest that was found took 7, and none held over 130 MB. A phone will be several times slower.
- A hint far into one of the eighteen can take about 20 seconds. The longest search that was found, in room 10, takes 156,000 positions, and a new room with more to push could take far longer.
- A link waits for the last made room's check, and Stop there drops both.
- A room that can never have a door may be called too tangled.
- The book's Word column sorts by rhyme.
- Stet's pages are experimental, and this one has only been tried in Chromium.

## What's proved

The proofs hold for every room that could be drawn. They take the book's sounds and behaviors as given, and don't rule out a crash. Apart from the questions before Delete and Edit, they cover the rules and not the page.

- **Spells.** A spell goes ahead exactly when the book has a word for every thing in the group. It then renames just those things, counts once, and lets things settle. Otherwise nothing changes, and the refusal is about the first thing whose word is missing. No spell changes an opening sound or the ground, moves anything, splits a rhyme or wins the room.
- **The book.** No two nouns sound alike. Ghee, knee, mere, mite and seer have the sounds of the old nouns that they open like and rhyme with, and the behaviors given above.
- **Settling.** Things sink, are eaten and open exactly as the rules say. Nothing else goes, nothing comes back, and the room is then at rest.
- **Safe squares.** A square is safe exactly when it has no wall, nothing solid, no water without something afloat, and nothing fierce beside it. Everything is solid but a door, water, and what's flat or afloat. The traveler is out exactly when they're safe on a door.
- **Steps.** The traveler walks, rows or pushes whenever that's possible and safe, and any other step changes nothing. That a step ends on a safe square is checked on every step. Only what's rowed or pushed moves, by one square, and no step renames anything, changes the ground or costs a spell. A room at rest stays at rest, and there a step touches nothing over three squares away.
- **Scores.** Recording a score keeps the lower count, and changes no other room's. One of the eighteen has stars exactly when it has a score, and as many as the rules give. The next room that's offered has no score, and there's none to offer exactly when every room has one.
- **Edits.** An edit changes only its own square and the one that the traveler leaves, and is refused exactly when it would break the rules for squares. A drawing is read as just the ground, the things and the start that it shows.
- **The check.** It finds fault with a room's start exactly when something would sink, be eaten or open, or something fierce is beside the traveler. It names a thing that's at fault, and the room doesn't pass. A par or best known is at least 1, and is the count of spells in the way out that the check keeps.
- **Links.** What's written into a link reads back as the same title and the same forty squares. Its room still has to pass the check before it opens.
- **My rooms.** No layout is listed twice. Saving lists the room with its title and the check's number, changes or adds only the one room that the rules name, and changes no score. Deleting removes just that room and its score.
- **The two questions.** Delete never goes ahead without a yes. Nor does Edit, unless the page has just found that the draft's squares are saved or empty. Saving an edit replaces the old layout without asking.

## What's only tested

Nothing is proved about the search for a way out, so all that rests on it is only tested.

- **Pars and verdicts.** The solver agrees with a plain search of every step and spell in all eighteen rooms, and a page test plays each at par. The two also agree on 300 rooms that were altered at random, apart from those that reach that test's lower limit.
- **Hints.** They agree with the plain search after random detours, and after each first spell of the eighteen. Tests obey them all the way out of the eighteen, of random rooms that only just pass, and of four that are over the real limit.
- **Old links and saved rooms.** The tests keep the earlier versions' searches, and check random rooms at the lowest limit at which one of those passed. Page tests open seven old rooms that are now over the real limit, and one whose par has fallen.
- **The book.** Its sounds, which follow a general American accent, its 67 behaviors and the spellings of all 77 refused words are compared with lists written by hand. Each noun has a drawing of its own. Whether that looks like the noun, and the animations, were only looked at.
- **The page.** Random play, and random use of the Workshop and "My rooms", are compared with plain models after every turn. Tests alone cover the messages, the chosen rhyme, the route that a click takes, Undo and what the browser stores. They also show that only a room which has passed is played, saved or shared, and that made rooms leave the eighteen's scores alone.
- **What lies between the proofs.** That includes how the eighteen are read and that they start at rest, which unsolved room is offered next, what an edit leaves on its own square, and that play and the search start from what was drawn. It also includes a made room's stars in the list, finding that a draft is unsaved, that a spell which would change nothing isn't counted, and that a damaged link is refused.

## For programmers

    stet test           # runs the tests, some of which need Chromium
    stet prove          # proves the claims
    stet release        # writes the site to site/dist

The code is all in site/src, and x.tests has the tests of x.stet.

| Files | What they have |
|-|-|
| words, spells | The book, and what a spell does to names |
| things, layout, physics, room | A room, and what steps and spells do in it |
| laws | How things have to behave, for the claims. None of it runs |
| regions, route, plans | Where the traveler can walk, the way to a square, and a way out as a list of moves |
| search, editions, solver, pacing | One search, what each version let it try, trying those in turn, and working in bursts |
| levels, levels/, scores, targets | The eighteen, their scores, and a par or best known with its stars |
| choosing, hints, narration | The chosen rhyme, the move to hint at, and the messages |
| blueprint, titles, checking, made, links | A made room's squares and title, its check, the room that has passed, and its link |
| shelf, shelf_storage, shelf_actions | "My rooms": its rules, storing it in the browser, and Save, Edit and Delete |
| game, notices, progress, commands, screens | The room in play, what's said under it, the stored scores, the keys, and which screen shows |
| drafting, opening, sharing | The draft, opening a link or a saved room, and handing out a link |
| app, board, room_map, workshop, art/ and the other .stet files | The views and the drawings |
| helpers/ | For tests: sample rooms, random rooms, the slow model, and playing with or without the page |
| old_rooms.tests, past_versions.tests | What earlier versions wrote, and their searches |
| nouns.tests, nouns_in_play.tests, workshop_model.tests | What each noun does, some of that on the page, and the model of the Workshop |

laws.stet, the other spec functions, `model_spells_needed`, `OldSearch` and the tests' models of the page repeat the code on purpose. Never merge them with what they check.

The page uses Stet's look, icons, dialog, shortcuts, tabs, tooltips, extra/undo and extra/data_table. It leaves out some parts that might have fit. Tabs choose an ending in the Workshop, but in the game they would take the arrow keys away from walking. A combobox could pick a noun, but would hide the pictures and cover a phone's room with its keyboard. list_keys moves along one line, and the Workshop's squares are a grid. Toasts could carry the messages, but a refusal or a hint has to stay under the room until the next move.

### Adding a noun

A new noun allows new spells, which can put an old room over the search's limit. So today's search has to join those that a check repeats, which adds up to 3 seconds to a tangled room's check.

1. Add its row to `Noun` in words.stet, and take it out of `real_spelling` if it's there. Links and saved rooms hold nouns by name, so the row can go anywhere, but no noun may be renamed or changed.
2. Draw it in art/, and add it to art/picture.stet. If it opens gates, name it in what words.stet and narration.stet say of a gate.
3. In editions.stet, add an `Edition` at the end, and list the noun in `added_in`. Give `whole_book` the new edition, and add a row below it that keeps the one it had.
4. Teach past_versions.tests the new noun and the version that you're replacing. Change nothing else about how `OldSearch` searches.
5. Run `stet test`. Update the lists and counts in words.tests, nouns.tests, book.tests and editions.tests, and lower any par of the eighteen that has fallen.
6. Run `stet prove`, which fails if the noun sounds like another, or lets a spell win a room.
7. Run `stet accept`, commit saved/, and update the counts, the refused words and the check's searches in this file.
