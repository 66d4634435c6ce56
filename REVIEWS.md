# Reviews

## 2027-01-09, after the five new nouns (0a17819)

Two bugs were found, both in made rooms that the version with 62 nouns (cd22602, "the old version" below) passed. Both were seen in the built page, in Chromium.

In the drawings, `@` is the traveler, `.` is floor, `#` is wall, and `~` is water, with any thing that's on it.

### What was tried

- A separate model of the rules, which agrees with all eighteen pars. The page matched it on the verdicts of 144 rooms that were altered at random to include the new nouns, and after each of 4,800 steps and spells in them.
- With that model, some 56,000 random rooms that pass with 62 nouns, and hints after up to ten changes to each of the eighteen. The longest of those hints, in room 10, took 6 seconds on the page.
- The ticket's four walled rooms, the new drawings at a phone's width, the book, and keys pressed behind a dialog.
- Links and saved rooms from the old version, and a tab of the old version left open beside a new one. No saved room was lost.
- Saving twice, saving an edit and then undoing it, deleting a room and saving it again, and titles with markup, line breaks, emoji and thousands of accents.

### Bug 1: an old link or saved room is refused, though it's well inside the raised limit

    @  .  .     .     .  .  #      ~gale
    .  .  kale  .     .  .  #      #
    .  .  .     kale  .  .  hedge  door
    .  .  kale  .     .  .  #      #
    .  .  .     .     .  .  .      #

**Input.** Save or share this room in the old version, which passes it with a par of 2. Then open the saved room or its link in this one. The old version wrote this link:

    /#room=o5v21XsidGl0bGUiOiJLYWxlIiwiYmx1ZXByaW50Ijp7InRpbGVzIjpbIkAiLCIuIiwiLiIsIi4iLCIuIiwiLiIsIiMiLHsidyI6ImdhbGUifSwiLiIsIi4iLHsiZiI6ImthbGUifSwiLiIsIi4iLCIuIiwiIyIsIiMiLCIuIiwiLiIsIi4iLHsiZiI6ImthbGUifSwiLiIsIi4iLHsiZiI6ImhlZGdlIn0seyJmIjoiZG9vciJ9LCIuIiwiLiIseyJmIjoia2FsZSJ9LCIuIiwiLiIsIi4iLCIjIiwiIyIsIi4iLCIuIiwiLiIsIi4iLCIuIiwiLiIsIi4iLCIjIl19fQ

**Right answer.** It opens with a par of 2 (-oar to -eer, and back again). README.md says that the limit is raised to 1,000,000 "for a room that the original 62 nouns would have solved within 50,000", and that links and saved rooms keep working unless they're over even that. By the model, this room takes about 27,000 positions with 62 nouns, and 54,000 with 67.

**What it did.** Both the link and the saved room get "“Kale” fails the check. This room is too tangled to check.", so the room can no longer be played. With floor under the gale in place of water, it opens with a par of 2.

### Bug 2: obeying a hint leads to "too tangled", and to advice to undo it

    .  .    .    .  .  #    .     pier
    .  .    hog  .  .  #    .     .
    @  .    .    .  .  #    .     .
    .  sea  .    .  .  #    ~sea  .
    .  .    .    .  .  bee  .     door

**Input.** Open this room, whose par is 4, and ask for a hint twice. It says "It takes 4 more spells. From here, change -ee to -eer." Do that, and ask for another.

**Right answer.** A hint that it takes 3 more spells: push the beer right, and then -eer to -ail, -oar to -eer and -eer to -oar. The page has just found a way out through this very position. README.md says that hints give up in the same way as the check, which passed the room. In the old version, the hints lead all the way out, at its par of 5.

**What it did.** "It's too tangled from here for a hint. Undo, or restart the room." So the player is told to take back the right move, and to return to where the hint asks for it.

### For the owner to decide

- **Is it acceptable that some old rooms are over even the raised limit?** README.md names this gap, and it doesn't take six sails. By the model, 2 of the 56,000 random rooms fall into it, though they were drawn with open floor and many rhymes, which makes that likelier. This one opened in 4 seconds in the old version. Now it's refused, after 200 seconds on a busy machine.

      @     .     .     .     .     #    .    .
      gear  .     .     .     .     #    .    .
      .     .     .     .     .     #    .    ~sea
      .     tree  sole  sole  kale  #    .    .
      .     .     .     .     .     .    bee  door

- **Should a link have to wait for the last made room?** In a new tab, a friend's link first shows "Checking the room…" with the title of the room that the player was last in, which can now take 10 seconds or more. Pressing Stop there drops the friend's link from the address, and forgets the last room, even if it was never saved and is still in play in another tab.
- **Should Edit warn that it replaces the draft?** "Start from…" does, but a saved room's Edit button doesn't. Only Undo brings an unsaved draft back, so it's gone after a reload.
- **Should the book's Word column sort by the alphabet?** It sorts by rhyme, so going up it reads bale, gale, hail, and going down troll, sole, roll. Nothing puts the words in alphabetical order.
