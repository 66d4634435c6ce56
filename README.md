# The Rhyming Curse

A word puzzle in a web page. You're a cursed traveler, crossing eighteen rooms where things are whatever their names say. A spell swaps one ending for another on everything that rhymes, so a cat and a bat become a coat and a boat. Boats float, goats eat hedges and moats block the way. Reach each door in as few spells as you can.

Choose a rhyme that's in the room, and then a new ending for it. Walk with the arrow keys or WASD, or click or tap a square. Walk into a thing to push it, and step into one that's afloat to row it. Z undoes, R restarts, H gives a hint, B opens the book of 62 nouns and M shows the rooms. The browser remembers your best scores and which room you were in, but not your moves in it.

    stet run --watch    # serves it at http://127.0.0.1:8080
    stet test           # some of the tests need Chromium
    stet prove
    stet release        # writes the site to site/dist

It's written in Stet, whose pages are experimental. It needs Node 22.15 or later to build, and has only been tried in Chromium.

## The rules

- A spell changes every thing in its rhyme group, or none. Each thing keeps its opening sound.
- A spell is allowed only when every new word is in the book. A refusal names the first word that failed, and costs nothing.
- Rhymes and openings go by the sounds that the book lists. A note rhymes with a boat, and a gear doesn't rhyme with a bear.

The brief left the rest open, and these are the choices that were made.

- After each spell or push, whatever can't float or hover sinks in water. Then grazers eat the plants beside them, and keys open the gates beside them. A thing that's gone no longer belongs to a rhyme group.
- The door is a noun like any other, so it can be changed, moved, sunk or made.
- A step into danger is refused, but a spell isn't. One that sinks your boat or puts a bear beside you has to be undone.
- Only spells are counted, and Undo gives them back. Par earns three stars, one more spell earns two, and any other way out earns one. Hints are free, and every room is open from the start.

## What's proved

These hold for every room that could be drawn, and not just the eighteen. They're about calls that return, and don't say that nothing panics.

- A spell goes ahead exactly when the book has a word for every thing in the group. Then all of those take the new ending, no other thing is renamed, and one spell is counted.
- A refused spell changes nothing, and the refusal is about a thing in the group whose new word is really missing. How that missing word is spelled is only tested.
- No spell changes an opening sound, moves anything, or splits two things that rhymed. No two nouns in the book sound alike.
- A step never renames anything or costs a spell, and one that's blocked changes nothing.
- A step never ends in a wall, in water with nothing afloat, or beside something fierce. That holds because each step is checked for those as it's taken.
- When things settle, nothing that floats is lost, and no plant is left beside a grazer.
- Recording a score keeps the lower count, and never loses or worsens another.

## What's only tested

- That the book's listed sounds are the right ones. They follow a general American accent.
- The rest of how things behave: sinking, pushing, rowing, gates, which things block the way, and that a safe step is allowed.
- That each par is the fewest spells possible. The solver and a plain search of every step and spell agree on all eighteen, and a page test plays them all at par.
- The hints, which come from that solver. It gives up after 10,000 trials, and says so, though no test reaches that limit.
- Everything on the page: what's drawn, the keys, clicks and Undo, the stars and what's saved. The pictures and animations were only looked at.

A screen reader is told where the traveler and each thing are, and what each move did, but not where the walls and the river are.

## The code

It's all in site/src.

| Files | What they have |
|-|-|
| words, spells | The book, and what a spell does to names |
| things, layout, physics, room | A room, and what steps and spells do in it |
| solver, route, hints | The shortest way out, and the way to a square |
| levels, levels/, scores, narration | The rooms, the stars and the messages |
| game, progress, commands | The page's state, what's saved, and the keys |
| app, board, scenery, art/ and the rest | The views and the drawings |

The page uses Stet's look, icons, dialog, shortcuts, tooltips, extra/undo and extra/data_table. It leaves out two parts that might have fit. Tabs could choose the rhyme, but would take the arrow keys away from walking. Toasts could carry the messages, but a refusal or a hint has to stay under the room until the next move.
