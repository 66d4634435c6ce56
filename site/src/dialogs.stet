// The dialogs that open over the game, one at a time.
import icons { Icon }
import widgets/dialog
import ./book { Book }
import ./help { Help }
import ./room_map { RoomMap, StartingPoints }
import ./sharing { Share }

pub table Topic | title: Str {
  rooms         | "The rooms"
  start         | "Start from…"
  share         | "Share this room"
  book          | "The book"
  help          | "How to play"
}

var shown: Topic? = none

pub fn open(topic: Topic) { @shown = topic }

pub fn close() { @shown = none }

pub view Dialogs() {
  if @shown is some(topic) {
    <dialog.Dialog class="topic-{topic.name}" aria-label={topic.title} on.close={@shown = none}>
      <header>
        <h2>{topic.title}</h2>
        <button class="ghost icon" aria-label="Close" on.click={@shown = none}>
          <Icon name={icons.x}/>
        </button>
      </header>
      match topic {
        :rooms => <RoomMap on.enter={@shown = none}/>
        :start => <StartingPoints on.start={@shown = none}/>
        :share => <Share/>
        :book => <Book/>
        :help => <Help/>
      }
    </dialog.Dialog>
  }
}
