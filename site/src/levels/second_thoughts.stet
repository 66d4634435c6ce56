// The middle six rooms, where one spell has to prepare for the next.
import ../levels { Level }

pub const rooms: List<Level> = [
  Level {
    title: "No Way Out",
    verse: [
      "Four walls and a bog and a dog on the floor,",
      "and nobody thought about building a door.",
    ],
    tip: "A door is a word like any other. It also matters where you stand when you cast.",
    par: 1,
    drawing: """
      #  .  .  #  bog  #  .  #
      .  .  .  .  .    .  .  .
      @  .  .  #  #    .  .  dog
      .  .  .  #  #    .  .  .
      #  .  .  #  #    #  .  #
      """,
  },
  Level {
    title: "The Far Shore",
    verse: [
      "The first spell's for crossing, so cast it with care.",
      "The second's for something that's fond of a pear.",
    ],
    tip: "From here on, one spell won't be enough. Undo gives a spell back.",
    par: 2,
    drawing: """
      @  .     .  ~  ~  .  pear  .
      .  .     .  ~  ~  .  hat   .
      ~  ~bat  ~  ~  ~  #  #     .
      ~  .     .  .  ~  ~  #     .
      ~  .     .  .  ~  ~  #     door
      """,
  },
  Level {
    title: "Log Jam",
    verse: [
      "A hog and a log, and they're both in the way.",
      "But one could be salad, and munched clean away.",
    ],
    par: 2,
    drawing: """
      #  .     .  ~  ~  .     .    #
      .  pail  .  ~  ~  .     #    #
      @  .     .  ~  ~  hog   log  door
      .  .     .  ~  ~  mail  #    #
      #  .     .  ~  ~  .     .    #
      """,
  },
  Level {
    title: "Out to Pasture",
    verse: [
      "A goat is a friend till its dinner is done.",
      "A key gets it gone, once the right spell is spun.",
    ],
    par: 2,
    drawing: """
      @  .     .  ~  ~  .  key    .
      .  bale  .  ~  ~  .  sedge  gale
      ~  ~     ~  ~  ~  #  #      .
      ~  .     .  .  ~  ~  #      .
      ~  .     .  .  ~  ~  #      door
      """,
  },
  Level {
    title: "Bad Company",
    verse: [
      "A door from the dog brings a boar along too,",
      "so first move the bog, or there's no getting through.",
    ],
    par: 2,
    drawing: """
      #  .  .  ~      ~  .  .    dog
      .  .  .  ~pier  ~  .  bog  .
      @  .  .  ~      ~  .  .    .
      .  .  .  ~      ~  .  .    .
      #  .  .  ~      ~  .  .    #
      """,
  },
  Level {
    title: "Old Friends",
    verse: [
      "The cat and the bat and the hat, as before,",
      "but now it's a long way around to the door.",
    ],
    par: 3,
    drawing: """
      .  .  .     #    #  .  #  door
      .  @  .     hat  .  .  #  cat
      .  .  ~     ~    ~  .  .  .
      .  .  ~bat  ~    ~  .  .  .
      #  .  ~     ~    ~  .  .  #
      """,
  },
]
