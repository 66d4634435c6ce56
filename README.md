# The Rhyming Curse

A word puzzle in a web page. You're a cursed traveler, crossing eighteen rooms where things are whatever their names say. A spell swaps one ending for another on everything that rhymes, so a cat and a bat become a coat and a boat. Boats float, goats eat hedges and moats block the way. Reach each door in as few spells as you can. Then make rooms of your own in the Workshop, and send them to friends as links.

Choose a rhyme that's in the room, and then a new ending for it. Walk with the arrow keys or WASD, or click or tap a square. Walk into a thing to push it, and step into one that's afloat to row it. Z undoes, R restarts, H gives a hint, B opens the book of 67 nouns and M shows the rooms. The browser remembers your best scores and which room you were in, but not your moves in it.

In the Workshop, choose what to put down, and then a square. Tab reaches the squares, the arrow keys move among them, Enter or Space paints one and Z undoes.

    stet run --watch    # serves it at http://127.0.0.1:8080
    stet test           # some of the tests need Chromium
    stet prove
    stet release        # writes the site to site/dist

It's written in Stet, whose pages are experimental. It needs Node 22.15 or later to build, and has only been tried in Chromium.

## Limits

- Moves in a room aren't kept. A reload, or a visit to another room, starts it afresh.
- Undo goes back 1,000 moves. Every step counts as one, so after that many only Restart gives an earlier spell back.
- Play by screen reader alone isn't promised. The room's description has the traveler and each thing, and spells, refusals and blocked steps are announced. A plain step, push or row isn't, and nothing says where the walls, the river, the guarded squares or a hint's marked square are.
- A search gives up once it has found 50,000 positions. A position is one arrangement of the things, with all the squares that the traveler can then walk to. Each of the eighteen takes under 800. A check makes up to three searches.
- In Chromium on a desktop, most tangled rooms got their verdict in 1 to 3 seconds. The slowest that was found took 7, and none held over 130 MB. A phone will be several times slower.
- A link waits for the last made room's check, and Stop there drops both.
- A reload goes to the made room that was last opened in any tab.
- A room that can never have a door may be called too tangled.
- The book's Word column sorts by rhyme.
- A hint far into one of the eighteen can take about 20 seconds.

## The rules

- A spell changes every thing in its rhyme group, or none. Each thing keeps its opening sound.
- A spell is allowed only when every new word is in the book. A refusal names the first word that failed, and costs nothing.
- A refused word is spelled from its two sounds, as in "hoat", except for care, dale, dare, dote, gore, he, height, here, lore, me, more, near, nor, pour, rare, rear, rote and trait.
- Rhymes and openings go by the sounds that the book lists. A note rhymes with a boat, and a gear doesn't rhyme with a bear.
- Nouns of one kind behave exactly alike. Ghee is pushed like a pea, a knee won't budge like a cat, a mere is water like a bog, a mite eats plants like a goat, and a seer opens gates like a key.

The brief left the rest open, and these are the choices that were made.

- After each spell or push, whatever can't float or hover sinks in water. Then grazers eat the plants beside them, and keys and seers open the gates beside them. A thing that's gone no longer belongs to a rhyme group.
- A room opens with a rhyme chosen. The chosen rhyme follows its things through a spell, or the undoing of a Restart. If the last of them goes, no spell is cast until you choose another, however it came to be chosen, and even if other things have the ending that was just cast.
- The door is a noun like any other, so it can be changed, moved, sunk or made.
- A step into danger is refused, but a spell isn't. One that sinks your boat or puts a bear beside you has to be undone.
- Only spells are counted, and Undo gives them back, for up to 1,000 moves. Par earns three stars, one more spell earns two, and any other way out earns one. Hints are free, and every room is open from the start.
- A room that opens has a hint at its start. Once a hint is given, obeying it and each one after leads out, in no more spells than it promised.

## Made rooms

These must always hold:

- A link or saved room that once opened always opens, as the same room.
- A made room can be played, saved or shared only if it has a way out in the spells shown, and a number is called a par only if it's the fewest possible.
- Obeying the hints gets you out.
- A link opens exactly the room that was shared.
- Nothing done with made rooms changes the eighteen rooms or their scores.

Making:

- The list of rooms leads to the Workshop. A draft starts from an empty floor or a copy of any room, and survives a reload. Undo takes back up to 1,000 edits, including a fresh start, but none from before a reload or an edit in another tab.
- Edit on a saved room asks before it replaces the draft, unless the draft's squares are those of a saved room or of the untouched empty floor. Cancel changes nothing, and after a yes Undo can bring the draft back.
- Each square is floor, wall or water. A room has up to eight things, one to a square and none in a wall, and one traveler, on empty floor.
- A noun replaces the thing on its square, and so does a wall. Floor or water goes under it. Nothing can be put on the traveler.
- A title has 1 to 40 characters, as a reader would count them, and can't be all spaces.

Checking:

- Check refuses a room where something would sink, be eaten or open before the first move, or where the traveler starts in danger. It names the thing and marks its square. It also refuses a room that needs no spell. Otherwise it gives the par or the best known, or says that there's no way out.
- A change to any square drops the verdict, and stops a check that's running. A new title does neither.
- A check searches with the whole book first. If that reaches the limit above, and the room has only the original 62 nouns, it repeats the searches by which earlier versions passed rooms. One keeps to those 62, and the other also allows a new noun that sinks at once. If none finds a way out, it says that the room is too tangled to check. The verdict is the same in the Workshop as for a link, and on every device.
- A way out from those later searches is a par if the first had ruled out anything shorter. Otherwise the room shows "best known 4" wherever it would show "par 4". Stars go by that number, and fewer spells also earn three, without changing it. Such a room is played with the whole book, and is saved and shared like any other.
- A hint in a made room searches in the same way, and can only give up once the player has left the ways out that the check and earlier hints found. Those in the eighteen never give up.
- The 50,000 is never lowered, and a search never changes the order in which it tries things. When the book gains nouns, the search with today's book has to join those that are repeated.

Keeping:

- A room that passes can be played, and saved under "My rooms". It doesn't count toward the 54 stars, and is never offered as the next room.
- Saving an edit replaces the room, and a draft that's saved as a new room is from then on an edit of it. To keep both, start from a copy. Saving a layout that's already listed only gives it the new title. So an edit that's given another saved room's layout only renames that other room, and the edited one stays as it was.
- A best score belongs to the layout, whether or not the room has been saved yet. Renaming keeps it, and changing any square starts afresh.
- A reload comes back to the made room that was in play, saved or not.
- A room is deleted once the player confirms, and its score goes with it. If it was being played, the page goes back to one of the eighteen.

Sharing:

- A link holds the whole room and its title. Opening it leaves the draft alone, and lists the room only if the player saves it.
- A link that's cut short or can't be read, or whose room fails the check, gets a message that says why, and changes nothing.
- Links and saved rooms hold nouns by name, so they keep working if the book gains more. A new noun could lower a par, so a saved room is checked afresh whenever it's opened, just as a link is. If the book has grown since its par was found, the list shows no par or stars for it until then. Its best score is kept, and is judged by the new number.

## What's proved

These hold for every room that could be drawn, and not just the eighteen. They take the book's sounds and behaviors as given, and don't rule out a crash. Apart from the questions before a deletion and an Edit, they cover the rules and not the page. That the page uses the rules, shows their answers and stores them in the browser is only tested.

Nothing is proved about the search for a way out. So pars, best knowns, hints, "no way out", "needs no spell", "too tangled" and that old rooms open are all only tested.

Spells:

- A spell goes ahead exactly when the book has a word for every thing in the group. Then all of those take the new ending, no other thing is renamed, one spell is counted, and things settle under their new names.
- A refused spell changes nothing. The refusal is about the first thing in the group whose new word is missing, in the order that the room lists its things. How that word is spelled is only tested.
- No spell changes an opening sound or the ground, moves anything, or splits two things that rhymed. No two nouns in the book sound alike.
- Ghee, knee, mere, mite and seer are listed with the sounds of the old nouns that they open like and rhyme with, and with the behaviors of a pea, a cat, a bog, a goat and a key. The rules below go only by a thing's behavior, so they hold for the new nouns just as for the old.
- A spell never wins a room by itself, so the last move is always a step. A new noun that allowed it would fail the proof.

Settling, which follows each spell, push or row:

- A thing sinks exactly when it's in water and doesn't float or hover, and isn't water itself. Of what's left, a plant is eaten exactly when a grazer is on or beside its square, and a gate opens exactly when a key or a seer is.
- Nothing else goes, and nothing comes back. The room is then at rest, with nothing more due to sink, be eaten or open.

Steps:

- A square is safe exactly when it has no wall, nothing solid, no water without something afloat, and nothing fierce beside it. Everything is solid but a door, something flat, water, and a thing that's afloat. The traveler is out exactly when they're safe on a door.
- A step onto a safe square is always taken, and moves no thing. A step from water to open water rows the boat along, and a step into something pushable pushes it if there's space beyond, provided that the traveler is safe afterward. Every other step is blocked, and changes nothing.
- Only what's rowed or pushed moves, by one square, and then things settle. A room at rest stays at rest, and there a step touches nothing that's over three squares away. That the eighteen rooms start at rest is only tested.
- A step that's taken never ends on an unsafe square, such as a hedge's, a gate's or a cat's. That holds because each step is checked as it's taken.
- A step never renames anything, changes the ground or costs a spell.

Scores in the eighteen rooms:

- Recording a score keeps the lower count, and adds, drops or changes no other room's.
- A room has stars exactly when it has a score, and as many as the rules above give.
- The next room that's offered has no score, and there's none to offer exactly when every room has one. That it's the nearest such room is only tested.

Made rooms:

- An edit changes only its own square, and the one that the traveler leaves. It's refused exactly when it would put a wall, water or a thing on the traveler, a thing in a wall, a ninth thing in the room, or the traveler off empty floor. What it leaves on its own square is only tested.
- A drawing is read as just the ground, the things and the traveler's square that it shows. That play and the search then start from those is only tested.
- The check finds fault with a room's start exactly when something would sink, be eaten or open, or something fierce is beside the traveler. The thing that it names is one that's at fault. A room with such a fault doesn't pass, and no par or best known is below 1. That number is the count of spells in the way out that the check keeps, but that this leads out is only tested.
- What's written into a link reads back as the same title and the same forty squares. That doesn't mean that the link will open, since its room has to pass the check again.
- No layout is listed twice. Saving lists the room with its title, and its par or best known as the check gave it. It changes just the room with that layout, or else the one that was being edited, or else adds one, and it changes no score.
- Recording a made room's score keeps the lower count, and changes no other layout's. The stars that the list shows for it are only tested.
- Deleting a room removes just that room and its score, and the page never deletes without a yes. Saving an edit replaces the old layout without asking.
- Edit never replaces the draft without a yes, unless the page has just found that its squares are saved or empty. Finding that is only tested.

## What's only tested

- That the book's listed sounds are the right ones. They follow a general American accent.
- That each noun has the right behavior. All 67 are walked into, pushed, rowed, sunk and put beside a goat, a hedge, a key and a gate, and the results are compared with lists written by hand.
- That each noun gets the drawing that's named for it, and that no two drawings have the same shapes. Whether a drawing looks like its noun, and the animations, were only looked at.
- How a room's drawing is read, and that each par is the fewest spells possible. The solver and a plain search of every step and spell agree on all eighteen, and a page test plays them all at par.
- The hints, which come from that solver. It agrees with the plain search after four random detours in each room, and in each room a page test strays and then gets out by obeying the hints, in the spells that they promised.
- That obeying the hints leads out of a made room. Rooms are altered at random and given the lowest limit that they pass at, and the hints are obeyed from the start and after detours. Page tests do so in four rooms that are over the real limit.
- That a hint in the eighteen always finds a way out or says that there's none. The page's verdict agrees with the plain search after each spell that can be cast as a room's first move. There the search has no limit, and the longest that was found, in room 10, takes 156,000 positions. A new room with more things to push could take far longer.
- A made room's verdict, which comes from the same solver. On 300 rooms that were altered at random, each par, "no way out" and "needs no spell" agrees with the plain search, and each par is played out. That test has a lower limit, and passes over the rooms that reach it.
- That links and saved rooms from earlier versions still open. The tests keep those versions' searches, and check random rooms at the lowest limit at which one of them passed. Each way out is played, and each par is compared with the plain search. Page tests open seven old rooms that are now over the real limit, and a saved room whose par has fallen.
- How all 77 refused words are spelled, against a list written by hand.
- That the choice of rhyme never passes to other things unasked, in random play in four rooms.
- That only a room which has passed the check is played, saved or shared. Those all take a value that only the check can make.
- That a link which is cut short, or has a character changed, is refused, and that a link from the first version still reads.
- That made rooms leave the eighteen's scores alone. They're stored apart, and random edits, checks, saves, wins, deletions, links and reloads are compared with a plain model after every turn.
- The route that a click takes, which is compared with a plain search.
- The messages, including which thing a blocked step or a push is said to have met.
- That a spell which would change nothing isn't counted, and that a second press of an ending casts nothing.
- Everything else on the page. Random play in each room is compared with a plain model after every move: the names and squares shown, the marks on guarded squares, the count of spells, refusals, wins, the saved scores, and what Undo and Restart bring back.

## The code

It's all in site/src.

| Files | What they have |
|-|-|
| words, spells | The book, and what a spell does to names |
| things, layout, physics, room | A room, and what steps and spells do in it |
| laws | How things have to behave, for the claims. None of it runs |
| solver, route, guide, hints, pacing | The shortest way out, the way to a square, the hints, and searching in bursts |
| levels, levels/, scores, targets, narration | The rooms, the stars, a par or best known, and the messages |
| blueprint, titles, checking, made, shelf, links | The rules of made rooms: their squares and titles, the check, the saved list and links |
| game, progress, commands, screens | The page's state, what's saved, and the keys |
| drafting, my_rooms, keeping, opening, sharing | The draft, and storing, opening and sharing made rooms |
| app, board, workshop, palette, scenery, art/ and the rest | The views and the drawings |

The page uses Stet's look, icons, dialog, shortcuts, tabs, tooltips, extra/undo and extra/data_table. It leaves out some parts that might have fit. Tabs choose an ending in the Workshop, but in the game they would take the arrow keys away from walking. A combobox could pick a noun, but would hide the pictures and cover a phone's room with its keyboard. list_keys moves along one line, and the Workshop's squares are a grid. Toasts could carry the messages, but a refusal or a hint has to stay under the room until the next move.
