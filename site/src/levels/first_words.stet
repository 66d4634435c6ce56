// The first six rooms, each of which teaches one rule.
import ../levels { Level }

pub const rooms: List<Level> = [
  Level {
    title: "A Cat and a Bat",
    verse: [
      "A cat in the doorway, a bat on the stream.",
      "Now change how they end, and they aren't what they seem.",
    ],
    tip: "Pick a new ending for the cat and the bat. Then walk to the door, with the arrow keys or by tapping a square.",
    par: 1,
    drawing: """
      #  .  .  #    ~     ~  .  #
      .  .  .  #    ~     ~  .  .
      @  .  .  cat  ~bat  ~  .  door
      .  .  .  #    ~     ~  .  .
      #  .  .  #    ~     ~  .  #
      """,
  },
  Level {
    title: "Overgrown",
    verse: [
      "No shears and no sickle to get through the hedge?",
      "Then find something hungry, and steer to its edge.",
    ],
    tip: "Walk into a thing to push it. Some animals eat every plant beside them.",
    par: 1,
    drawing: """
      #  #      .  .  #      #  #  #
      .  .      .  .  sedge  .  .  #
      @  gale   .  .  hedge  .  .  door
      .  .      .  .  sedge  .  .  #
      #  ledge  .  .  #      #  #  #
      """,
  },
  Level {
    title: "No Such Word",
    verse: [
      "The spell that you know would be simple to say,",
      "if only a hat didn't get in the way.",
    ],
    tip: "One missing word spoils a spell. But a thing that has sunk no longer counts.",
    par: 1,
    drawing: """
      ~  ~    ~  #    #  ~     .  .
      .  .    .  #    #  ~     .  door
      .  hat  .  cat  .  ~bat  .  .
      .  .    .  #    #  ~     .  .
      @  .    .  #    #  ~     .  #
      """,
  },
  Level {
    title: "Mind the Mats",
    verse: [
      "What's good for the cat will be bad for the mat.",
      "Be sure you've a plan for the water in that.",
    ],
    tip: "A spell changes the whole rhyme group, the helpful things and the awkward ones alike.",
    par: 1,
    drawing: """
      #  .  .    #    #    #    .    door
      .  .  .    #    #    #    .    .
      @  .  bat  cat  mat  mat  mat  .
      .  .  .    #    #    #    .    .
      #  .  .    #    #    #    #    #
      """,
  },
  Level {
    title: "Trust Your Ear",
    verse: [
      "A bear and a gear look alike on the page,",
      "but only what's spoken is heard by a mage.",
    ],
    tip: "Rhymes go by sound, whatever the spelling. Fierce things guard the squares beside them.",
    par: 1,
    drawing: """
      #  gear  .  #     #  .  .     door
      .  .     .  #     #  .  .     .
      @  lair  .  bear  .  .  .     .
      .  .     .  #     #  .  hare  .
      #  .     .  #     #  #  #     #
      """,
  },
  Level {
    title: "Locked Out",
    verse: [
      "The gate is of iron, and bolted up tight.",
      "You've nothing to open it with but a kite.",
    ],
    tip: "Stuck for a word? The book lists every noun, and you can filter it by opening sound.",
    par: 1,
    drawing: """
      #  .  .     .  .  .  #     #
      .  .  .     .  .  .  #     #
      @  .  kite  .  .  .  gate  door
      .  .  .     .  .  .  #     #
      #  .  .     ~  ~  .  #     #
      """,
  },
]
