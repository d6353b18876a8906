// Every tune that the player knows of, with what it still lacks.
import fields
import icons { Icon }
import extra/data_table
import widgets/dialog
import ../rules/fees { notes_rung }
import ../rules/fix { cheapest_fix }
import ../rules/pitch { note_name }
import ../rules/ringer { rehearse }
import ../rules/streets { Street }
import ../rules/town { Person, PersonId, population }
import ../state/saved
import ../state/stage
import ./score { Score }
import ./words { Coins }

data Entry { id: PersonId, title: Text, street: Street, gaps: Int, is_heard: Bool }

Entry is fields.Fields

fn entry_for(person: Person) -> Entry {
  strokes = rehearse(person.tune.notes, saved.bells).strokes
  Entry {
    id: person.id,
    title: person.tune_title(),
    street: person.street,
    gaps: strokes.size - notes_rung(strokes),
    is_heard: saved.game.delighted.has(person.id),
  }
}

pub view TuneBook(on.close, on.key: KeyEvent) {
  live columns = [
    data_table.column("title", "Tune", width: 135),
    data_table.column("street", "Street", width: 125),
    data_table.column("score", "On your bells", width: 216, has_data: false),
    data_table.column("gaps", "Gaps", width: 92),
    data_table.column("lacking", "Cheapest fix", width: 178, cell_class: "wrap", has_data: false),
    data_table.column("is_heard", "Heard whole", width: 140),
    data_table.actions_column("Practice"),
  ]
  live entries = saved.known_people.map(person => entry_for(person))
  live table = data_table.table(
    @entries,
    entry => "{entry.id}",
    @columns,
    default_sort: "is_heard,gaps",
    is_paged: false,
  )
  live whole_count = @entries.count(entry => entry.gaps == 0)

  <dialog.Dialog
    class="tune-book"
    aria-label="Tune book"
    on.close={on.close()}
    on.keydown={on.key(event)}
  >
    <header class="row">
      <h2>"Tune book"</h2>
      <button class="small end" on.click={on.close()}>"Close"</button>
    </header>
    <p class="muted summary">
      "Your bells can ring {@whole_count} of these {@entries.size} tunes whole."
      if @entries.size < population {
        " Deeper bells would bring in {population - @entries.size} more."
      }
    </p>
    <data_table.Table table={@table} label="Tunes" style.max-height="62vh">
      view cell(entry, field) { <Cell entry={entry} field={field}/> }
    </data_table.Table>
  </dialog.Dialog>
}

view Cell(entry: Entry, field: Str) {
  live person = saved.people[entry.id]
  live progress = stage.recital?.progress_of(entry.id)

  match field {
    "title" => <span class="tune-title">{entry.title}</span>
    "street" => "{@person.street.title}"
    "score" => <div class="drawing">
      <Score
        ringing={@progress?.finished_on(saved.bells) else rehearse(@person.tune.notes, saved.bells)}
        played={@progress?.strokes.size}
      />
    </div>
    "gaps" => <span class="gaps">"{entry.gaps}"</span>
    "lacking" => <CheapestFix person={@person}/>
    "is_heard" => if entry.is_heard {
      <span class="lamp">"Yes"</span>
    } else {
      <span class="muted">"Not yet"</span>
    }
    else => <button
      class="ghost icon small"
      aria-label="Practice {entry.title}"
      data-tip="Practice, for no fee"
      disabled={stage.perform.running}
      on.click={stage.practice(@person)}
    >
      <Icon name={icons.play}/>
    </button>
  }
}

view CheapestFix(person: Person) {
  live fix = cheapest_fix(person.tune.notes, saved.tower)

  <div class="fix">
    <span class="lacking">{@fix.bells.map(bell => note_name(bell)).join(" ")}</span>
    if not @fix.bells.is_empty() {
      <small>
        <Coins count={@fix.cost(saved.tower.building)}/>
        if @fix.building != saved.tower.building { " with a {@fix.building.title}" }
      </small>
    }
  </div>
}
