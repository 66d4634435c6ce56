// The keyboard.
import widgets/shortcuts { Command }
import ./dialogs
import ./drafting
import ./game
import ./screens
import ./things { Direction }

pub type Order = walk(Direction) | undo | restart | hint | open(dialogs.Topic)

pub const listed: List<Command<Order>> = [
  Command { id: :walk(:up), label: "Walk up", keys: "up" },
  Command { id: :walk(:down), label: "Walk down", keys: "down" },
  Command { id: :walk(:left), label: "Walk left", keys: "left" },
  Command { id: :walk(:right), label: "Walk right", keys: "right" },
  Command { id: :undo, label: "Undo", keys: "z" },
  Command { id: :restart, label: "Restart the room", keys: "r" },
  Command { id: :hint, label: "Get a hint", keys: "h" },
  Command { id: :open(:book), label: "Open the book", keys: "b" },
  Command { id: :open(:rooms), label: "Choose a room", keys: "m" },
  Command { id: :open(:help), label: "How to play", keys: "?" },
]

const alternatives: List<Command<Order>> = [
  Command { id: :walk(:up), label: "Walk up", keys: "w" },
  Command { id: :walk(:down), label: "Walk down", keys: "s" },
  Command { id: :walk(:left), label: "Walk left", keys: "a" },
  Command { id: :walk(:right), label: "Walk right", keys: "d" },
  Command { id: :undo, label: "Undo", keys: "mod+z" },
]

const in_game = listed + alternatives

// These leave the game behind the Workshop as it was.
const in_workshop = in_game.filter(command => command.id is :undo | :open(_))

var listener = shortcuts.Listener()

pub fn press(event: KeyEvent) {
  on_offer = if screens.is_in_workshop { in_workshop } else { in_game }
  order = @listener.press(event, on_offer) else return
  match order {
    :walk(direction) => game.step(direction)
    :undo => if screens.is_in_workshop { drafting.take_back() } else { game.take_back() }
    :restart => game.restart()
    :hint => game.find_hint()
    :open(topic) => dialogs.open(topic)
  }
}
