// Where the player chooses what to put on a square.
import icons { Icon }
import widgets/tabs
import ./art/traveler
import ./blueprint { Brush }
import ./drafting
import ./labels { Name, Portrait }
import ./words { Noun, Rhyme }

const basics: List<Brush> = [:ground(:floor), :ground(:wall), :ground(:water), :traveler, :eraser]

pub view Palette() {
  var rhyme = if drafting.brush is :thing(noun) { noun.rhyme } else { Rhyme.at }

  <div class="choices" role="radiogroup" aria-label="Ground and traveler" data-chapter="made">
    for i, brush in basics key i { <BrushOption brush={brush} group="basic"/> }
  </div>
  <p class="legend">
    "Things, by their endings"
    <small>"{drafting.draft.blueprint.thing_count()} of {blueprint.max_things}"</small>
  </p>
  <tabs.Tabs
    id="endings"
    class="endings"
    aria-label="Endings"
    items={Rhyme.all}
    selected={@rhyme}
    on.select={@rhyme = value}
  >
    view label(ending) { <span data-rhyme={ending.name}>"-{ending.name}"</span> }
  </tabs.Tabs>
  <tabs.Panel id="endings" class="nouns">
    <div class="choices" role="radiogroup" aria-label="Things">
      for noun in Noun.all {
        if noun.rhyme == @rhyme { <BrushOption brush={:thing(noun)} group="noun"/> }
      }
    </div>
  </tabs.Panel>
  <div class="meaning" aria-live="polite" data-chapter="made">
    <Swatch brush={drafting.brush}/>
    <div>
      <Label brush={drafting.brush}/>" "
      if drafting.brush is :thing(noun) { <i>{noun.behavior.title}</i>" " }
      <small>{meaning_of(drafting.brush)}</small>
    </div>
  </div>
}

view BrushOption(brush: Brush, group: HtmlName) {
  <label>
    <input
      type="radio"
      name={group}
      checked={drafting.brush == brush}
      on.change={drafting.choose(brush)}
    />
    <Swatch brush={brush}/>
    <Label brush={brush}/>
  </label>
}

view Swatch(brush: Brush) {
  match brush {
    :thing(noun) => <Portrait noun={noun}/>
    :ground(ground) => <span class="swatch ground-{ground.name}"></span>
    :eraser => <span class="swatch eraser"><Icon name={icons.eraser}/></span>
    :traveler => <svg class="swatch ground-floor figure" viewBox="-4 -8 108 108" aria-hidden="true">
      <traveler.Traveler/>
    </svg>
  }
}

view Label(brush: Brush) {
  match brush {
    :thing(noun) => <Name noun={noun}/>
    :ground(:floor) => <b>"Floor"</b>
    :ground(:wall) => <b>"Wall"</b>
    :ground(:water) => <b>"Water"</b>
    :traveler => <b>"Traveler"</b>
    :eraser => <b>"Remove"</b>
  }
}

fn meaning_of(brush: Brush) -> Text {
  match brush {
    :thing(noun) => noun.behavior.meaning
    :ground(:floor) => "It can be walked on, and goes under any thing that's there."
    :ground(:wall) => "Nothing gets through it. It replaces any thing that's there."
    :ground(:water) => "Whatever can't float or hover sinks in it."
    :traveler => "Moves the traveler's start to an empty square of floor."
    :eraser => "Takes a thing away, and leaves the ground."
  }
}
