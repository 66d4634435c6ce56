// The last six rooms, which are the hard ones.
import ../levels { Level }

pub const rooms: List<Level> = [
  Level {
    title: "The Menagerie",
    verse: [
      "A bear and a hare and a pear and a mare:",
      "too many by half. There are two you can spare.",
    ],
    par: 3,
    drawing: """
      @  .     .  .     #  #     #  #
      .  bear  .  hare  .  .     .  pear
      ~  ~     .  .     #  .     .  .
      ~  ~     #  #     #  mare  #  #
      ~  ~     #  door  .  .     .  .
      """,
  },
  Level {
    title: "The Pea Patch",
    verse: [
      "Two hedges, a pea, and a sea down the hall.",
      "A very small vessel will do for them all.",
    ],
    par: 2,
    drawing: """
      @     pea  .  hedge  hedge  .  .  #
      .     .    .  #      .      .  .  #
      #     #    #  #      sea    #  #  #
      door  .    .  .      .      .  ~  ~
      #     #    #  .      .      .  ~  ~
      """,
  },
  Level {
    title: "The Ford",
    verse: [
      "The hare would hop on, but a cog's up ahead.",
      "Now what could a cog be, to get a hare fed?",
    ],
    par: 3,
    drawing: """
      .  .  pear  ~  hog  #     .  .
      .  .  .     ~  .    #     .  door
      @  .  .     ~  .    hare  .  cog
      .  .  .     ~  .    #     .  .
      .  .  .     ~  .    #     #  #
      """,
  },
  Level {
    title: "The Troll's Lake",
    verse: [
      "The door is no use while you're out on the mere,",
      "so lend it some legs and an appetite here.",
    ],
    par: 4,
    drawing: """
      #     ~  ~     ~  ~  ~  ~     #
      .     .  ~     ~  ~  ~  tree  #
      @     .  ~bee  ~  ~  ~  key   door
      .     .  ~     ~  ~  ~  .     #
      boar  .  .     ~  ~  ~  ~     #
      """,
  },
  Level {
    title: "The Gatehouse",
    verse: [
      "So near to the door, with a boar at its side,",
      "and three in a row that refuse to divide.",
    ],
    par: 4,
    drawing: """
      .  .  #  .     door  boar  #  .
      .  .  #  date  bait  gate  #  .
      .  .  .  .     .     .     .  .
      .  ~  .  .     .     .     ~  .
      @  ~  .  .     .     .     ~  .
      """,
  },
  Level {
    title: "The Last Nail",
    verse: [
      "Four things and one rhyme, and the end of the curse.",
      "Each time it gets better, it also gets worse.",
    ],
    par: 5,
    drawing: """
      @  .     .     ~  ~  .  .  .
      .  .     bale  ~  ~  .  .  .
      ~  ~     ~     ~  ~  #  #  .
      ~  pail  hail  .  ~  ~  #  nail
      ~  .     .     .  ~  ~  #  door
      """,
  },
]
