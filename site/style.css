@import "stet/look";

@palette { color: #ffcf5c }

:root {
  color-scheme: dark;
  --font-heading: "Iowan Old Style", "Palatino Linotype", Palatino, Georgia, serif;
  --radius: 12px;
  --night: #1b1426;
  --panel: #271e36;
  --raised: #362a4a;
  --ink: #2b2033;
  --cream: #fbf1dc;
  --faded: #bcaed0;
  --gold: #ffcf5c;
  --alarm: #ff9a8c;
}

/* These give Stet's dialogs, tables and buttons the game's colors. */
.dark {
  --background: var(--panel);
  --card: var(--panel);
  --popover: var(--panel);
  --muted: var(--raised);
  --secondary: var(--raised);
  --accent: #45375d;
  --input: #7d6c9b;
  --border: #45375d;
  --muted-foreground: var(--faded);
  --foreground: var(--cream);
}

body {
  min-height: 100dvh;
  background: radial-gradient(ellipse at 35% 30%, #33254a, var(--night) 75%) var(--night);
  color: var(--cream);
}

/* Each rhyme has one color, in the room, the spell panel and the book. */
[data-rhyme="ail"] { --rhyme: #7fd4ff }
[data-rhyme="air"] { --rhyme: #ffa270 }
[data-rhyme="at"] { --rhyme: #ffd95e }
[data-rhyme="ate"] { --rhyme: #ff9cc9 }
[data-rhyme="edge"] { --rhyme: #8fe06f }
[data-rhyme="ee"] { --rhyme: #e4f56b }
[data-rhyme="eer"] { --rhyme: #a9b4ff }
[data-rhyme="ite"] { --rhyme: #f5a8ff }
[data-rhyme="oar"] { --rhyme: #ff8a8a }
[data-rhyme="oat"] { --rhyme: #62e6cf }
[data-rhyme="og"] { --rhyme: #bfd6a0 }
[data-rhyme="ole"] { --rhyme: #cda4ff }

[data-chapter="first_words"] { --floor: #ead6ac; --wall: #65547f }
[data-chapter="second_thoughts"] { --floor: #dfe0b4; --wall: #4c7066 }
[data-chapter="last_lines"] { --floor: #ecd2c4; --wall: #83495c }
[data-chapter="made"] { --floor: #e4ddcb; --wall: #4f6288 }

@media (prefers-reduced-motion: reduce) {
  *, *::before, *::after { animation: none !important; transition: none !important }
}

/* A made room's title may be one long word. */
dialog.confirm, .notice { overflow-wrap: anywhere }
