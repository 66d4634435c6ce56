# Reviews

## 2027-01-09, after the five new nouns (0a17819)

Two bugs were found, both in made rooms that the version with 62 nouns (cd22602, "the old version" below) passed. Both were seen in the built page, in Chromium.

In the drawings, `@` is the traveler, `.` is floor, `#` is wall, and `~` is water, with any thing that's on it.

### What was tried

- A separate model of the rules, which agrees with all eighteen pars. The page matched it on the verdicts of 144 rooms that were altered at random to include the new nouns, and after each of 4,800 steps and spells in them.
- With that model, some 56,000 random rooms that pass with 62 nouns, and hints after up to ten changes to each of the eighteen. The longest of those hints, in room 10, took 6 seconds on the page.
- The ticket's four walled rooms, the new drawings at a phone's width, the book, and keys pressed behind a dialog.
- Links and saved rooms from the old version, and a tab of the old version left open beside a new one. No saved room was lost.
- Saving twice, saving an edit and then undoing it, deleting a room and saving it again, and titles with markup, line breaks, emoji and thousands of accents.

### Bug 1: an old link or saved room is refused, though it's well inside the raised limit

    @  .  .     .     .  .  #      ~gale
    .  .  kale  .     .  .  #      #
    .  .  .     kale  .  .  hedge  door
    .  .  kale  .     .  .  #      #
    .  .  .     .     .  .  .      #

**Input.** Save or share this room in the old version, which passes it with a par of 2. Then open the saved room or its link in this one. The old version wrote this link:

    /#room=o5v21XsidGl0bGUiOiJLYWxlIiwiYmx1ZXByaW50Ijp7InRpbGVzIjpbIkAiLCIuIiwiLiIsIi4iLCIuIiwiLiIsIiMiLHsidyI6ImdhbGUifSwiLiIsIi4iLHsiZiI6ImthbGUifSwiLiIsIi4iLCIuIiwiIyIsIiMiLCIuIiwiLiIsIi4iLHsiZiI6ImthbGUifSwiLiIsIi4iLHsiZiI6ImhlZGdlIn0seyJmIjoiZG9vciJ9LCIuIiwiLiIseyJmIjoia2FsZSJ9LCIuIiwiLiIsIi4iLCIjIiwiIyIsIi4iLCIuIiwiLiIsIi4iLCIuIiwiLiIsIi4iLCIjIl19fQ

**Right answer.** It opens with a par of 2 (-oar to -eer, and back again). README.md says that the limit is raised to 1,000,000 "for a room that the original 62 nouns would have solved within 50,000", and that links and saved rooms keep working unless they're over even that. By the model, this room takes about 27,000 positions with 62 nouns, and 54,000 with 67.

**What it did.** Both the link and the saved room get "“Kale” fails the check. This room is too tangled to check.", so the room can no longer be played. With floor under the gale in place of water, it opens with a par of 2.

### Bug 2: obeying a hint leads to "too tangled", and to advice to undo it

    .  .    .    .  .  #    .     pier
    .  .    hog  .  .  #    .     .
    @  .    .    .  .  #    .     .
    .  sea  .    .  .  #    ~sea  .
    .  .    .    .  .  bee  .     door

**Input.** Open this room, whose par is 4, and ask for a hint twice. It says "It takes 4 more spells. From here, change -ee to -eer." Do that, and ask for another.

**Right answer.** A hint that it takes 3 more spells: push the beer right, and then -eer to -ail, -oar to -eer and -eer to -oar. The page has just found a way out through this very position. README.md says that hints give up in the same way as the check, which passed the room. In the old version, the hints lead all the way out, at its par of 5.

**What it did.** "It's too tangled from here for a hint. Undo, or restart the room." So the player is told to take back the right move, and to return to where the hint asks for it.

### For the owner to decide

- **Is it acceptable that some old rooms are over even the raised limit?** README.md names this gap, and it doesn't take six sails. By the model, 2 of the 56,000 random rooms fall into it, though they were drawn with open floor and many rhymes, which makes that likelier. This one opened in 4 seconds in the old version. Now it's refused, after 200 seconds on a busy machine.

      @     .     .     .     .     #    .    .
      gear  .     .     .     .     #    .    .
      .     .     .     .     .     #    .    ~sea
      .     tree  sole  sole  kale  #    .    .
      .     .     .     .     .     .    bee  door

- **Should a link have to wait for the last made room?** In a new tab, a friend's link first shows "Checking the room…" with the title of the room that the player was last in, which can now take 10 seconds or more. Pressing Stop there drops the friend's link from the address, and forgets the last room, even if it was never saved and is still in play in another tab.
- **Should Edit warn that it replaces the draft?** "Start from…" does, but a saved room's Edit button doesn't. Only Undo brings an unsaved draft back, so it's gone after a reload.
- **Should the book's Word column sort by the alphabet?** It sorts by rhyme, so going up it reads bale, gale, hail, and going down troll, sole, roll. Nothing puts the words in alphabetical order.

## 2027-01-09, a second look at the same code (1a20bff)

One small bug was found, in the release build, in Chromium. The code hasn't changed since the review above, so its two bugs still stand.

### What was tried

- Real mouse, touch and key events. Every first spell in the eighteen was tried at three screen sizes, and those that shift the ending buttons were pressed twice. So were rooms in the list, Play, Edit, and a trash icon that lies right under the Delete that confirms it. No second press did harm, and nor did a held Enter.
- Storage that's full or blocked, 500 saved rooms, and Back to a page whose draft another tab had changed meanwhile.
- Links with a query or a stray period, and well-sealed ones that hold a forged par, deep nesting, an unknown noun or half an emoji.
- The book's search and filters, switching brushes, composing Japanese in the middle of a title, Caps Lock, the last card on a small phone, and the ticket's cases 2 to 4.
- A new model of the rules, which agrees with all eighteen pars. It listed every position that can be reached in each room (667,000 at most, in room 10), and looked among them for slow hints, by sampling in the larger rooms.

### Bug 3: when the last thing of the chosen rhyme sinks, another rhyme is chosen unasked

    .  .    .  .  #    .  .  .
    .  .    .  .  #    .  .  .
    @  pea  ~  .  cat  .  .  door
    .  .    .  .  #    .  .  .
    .  .    .  .  #    .  .  .

**Input.** Play this made room, which opens with -ee chosen. Press right, which sinks the pea, and then press the ending -ole.

**Right answer.** No spell is cast. README.md says of the chosen rhyme, "If the last of them goes, no spell is cast until you choose another." That's what happens if the player first clicks -ee, though it was already shown as chosen.

**What it did.** It chose -at by itself, turned the cat into coal and counted a spell. The harm is small, since the new choice is highlighted and Undo gives the spell back.

It happens in the eighteen too. In room 6, cast -ite to -og, Restart, and Undo, so that -og is shown as chosen. Press right, right, up, right, down and down to sink the cog. Pressing -ail then turns the gate into a gale.

### For the owner to decide

- **Should each tab come back to its own room?** Open one friend's link in a tab and a second link in another, and then reload the first tab. It shows the second room. The first is no longer in the address, the tab's history or storage, so unless it was saved, the player has to find the link again. README.md says that "a reload comes back to the made room that was in play, saved or not", and doesn't mention tabs.
- **Should Check say that a door is missing?** On an empty floor, put a cat at column 3, row 2, a bat at column 5, row 3 and a hat at column 3, row 4. None of them can ever become a door. After 6 seconds, Check says "This room is too tangled to check. Fewer things to push, or more walls, would help." That's within the stated limit, but it sends a beginner who forgot the door the wrong way.
- **Is 17 seconds too long for a hint in one of the eighteen?** README.md gives 3 seconds within three spells of the start. Five spells into room 10, a hint took 17 seconds and 88 MB on a desktop, showing only "Thinking…". It agreed with the model, which needs 149,000 positions there and found no hint that needs over 156,000. To get there, change -ail to -ole, go to column 1, row 2, and push the bowl right twice. Board it and row right once, and land at column 6, row 1. Change -ee to -oat and -ole to -ee, push down from column 8, row 1, change -edge to -eer from column 6, row 1, and push left from column 8, row 2. Go back to column 6, row 1, change -oar to -ate, and ask.
