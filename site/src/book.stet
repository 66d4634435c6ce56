// The table of nouns, for the player to read.
import fields
import extra/data_table
import ./drafting
import ./game
import ./labels { Name, Portrait }
import ./screens
import ./words { Noun }

data Entry { noun: Noun, opening: Text, rhyme: Text, behavior: Text }
Entry is fields.Fields

fn entry_for(noun: Noun) -> Entry {
  Entry {
    noun,
    opening: "{noun.opening.name}-",
    rhyme: "-{noun.rhyme.name}",
    behavior: noun.behavior.title,
  }
}

// A spell keeps each opening sound, so these are all that the room's things could ever be.
fn is_within_reach(noun: Noun) -> Bool {
  shown = if screens.is_in_workshop { drafting.room } else { game.room }
  shown.things.any(thing => thing.is_here() and thing.noun.opening == noun.opening)
}

pub view Book() {
  var is_narrowed = false
  live entries = Noun.all.filter(noun => not @is_narrowed or is_within_reach(noun)).map(entry_for)
  live columns = [
    data_table.column("noun", "Word", width: 98),
    data_table.column("opening", "Opening", sortable: false, filter: true, width: 76),
    data_table.column("rhyme", "Rhyme", sortable: false, filter: true, width: 66),
    data_table.column("behavior", "Behavior", filter: true),
  ]
  live table = data_table.table(@entries, entry => entry.noun.name, @columns, is_paged: false)

  <p>"A spell can only make these {Noun.all.size} words. Openings and rhymes go by sound."</p>
  <div class="filters">
    <data_table.Search table={@table} label="Search the book"/>
    for column in @columns key column.field {
      if column.filter { <data_table.Filter table={@table} field={column.field}/> }
    }
    <label><input type="checkbox" checked={edit @is_narrowed}/>"Only this room's openings"</label>
  </div>
  <data_table.Table table={@table} label="Nouns" class="nouns" cards={false}>
    view cell(entry, field) {
      match field {
        "noun" => <span class="word"><Portrait noun={entry.noun}/><Name noun={entry.noun}/></span>
        "behavior" => <span>
          {entry.behavior}" " <small>{entry.noun.behavior.meaning}</small>
        </span>
        else => "{@table.cell_text(entry, field)}"
      }
    }
  </data_table.Table>
}
