// The controls above the drawing.
import icons { Icon }
import ../growing/species { Age, Species, Stock }
import ../session

pub view Toolbar() {
  <div class="toolbar">
    <select
      aria-label="Species"
      value={session.stock.species}
      on.change={session.replant(Stock { ..session.stock, species: value })}
    >
      for kind in Species.all { <option value={kind.name}>{kind.label}</option> }
    </select>
    <select
      aria-label="Size"
      value={session.stock.age}
      on.change={session.replant(Stock { ..session.stock, age: value })}
    >
      for age in Age.all { <option value={age.name}>{age.label}</option> }
    </select>
    <button on.click={session.grow_another()}><Icon name={icons.sprout}/>"Grow another"</button>
    <div class="history">
      <button
        class="icon ghost"
        aria-label="Undo"
        data-tip="Undo"
        disabled={not session.can_undo}
        on.click={session.undo_or_redo(:undo)}
      >
        <Icon name={icons.undo_2}/>
      </button>
      <button
        class="icon ghost"
        aria-label="Redo"
        data-tip="Redo"
        disabled={not session.can_redo}
        on.click={session.undo_or_redo(:redo)}
      >
        <Icon name={icons.redo_2}/>
      </button>
    </div>
  </div>
}
