// The dialog that lists the player's own holes, and makes new ones.
import fields
import icons { Icon }
import extra/data_table
import widgets/dialog
import ./current { OpenHole }
import ./game
import ./my_holes
import ./rules/course { HoleNumber, hole_count }
import ./rules/layout { blank }
import ./rules/made { MadeHole, par_text }
import ./rules/shelf { max_holes }

data Row { id: Text, name: Text, par: Int? }
Row is fields.Fields

// The first of "My hole 1", "My hole 2" and so on that isn't taken.
fn unused_name() -> Text {
  var count = 1
  while my_holes.shelf.holes.any((_, hole) => hole.name == "My hole {count}") { count += 1 }
  "My hole {count}"
}

fn new_hole(original: HoleNumber?) -> MadeHole {
  number = original else return MadeHole(unused_name(), blank)
  MadeHole("Copy of {course.plan(number).name}", course.layout(number))
}

action delete(row: Row) {
  skip if running

  is_sure = await dialog.confirm(
    "Delete “{row.name}”?",
    detail: "This can't be undone. Any link that you've sent will still work.",
    accept: "Delete",
    is_destructive: true,
  )
  if is_sure { my_holes.remove(row.id) }
}

pub view HoleList(on.close) {
  var original: HoleNumber? = none
  live rows = my_holes.shelf.holes.map((id, hole) => {
    Row { id, name: hole.name, par: hole.checked().par?.strokes }
  })

  live columns = [
    data_table.column("name", "Hole", sortable: false),
    data_table.column("par", "Par", sortable: false, numeric: true),
    data_table.actions_column("Actions", width: 150),
  ]
  live table = data_table.table(@rows, row => row.id, @columns, query: data_table.Query {
    page_size: max_holes,
  })

  fn open(wanted: OpenHole) {
    game.go_to(wanted)
    on.close()
  }

  <dialog.Dialog class="my-holes" aria-label="My holes" on.close={on.close()}>
    <h2 tabindex="-1" autofocus>"My holes " <small>"{@rows.size} of {max_holes}"</small></h2>
    <form on.submit={if my_holes.add(new_hole(@original)) is some(id) { open(:editing(id)) }}>
      <label>
        "Start from"
        <select value={edit @original}>
          <option value="">"A blank hole"</option>
          for number in 1..=hole_count {
            <option value="{number}">"A copy of {number}. {course.plan(number).name}"</option>
          }
        </select>
      </label>
      <button class="primary">"New hole"</button>
    </form>
    <data_table.Table table={@table} label="Holes that you've made" empty="None yet." cards={false}>
      view cell(row, field) {
        match field {
          "name" => "{row.name}"
          "par" => "{par_text(row.par)}"
          else => <div class="actions">
            <button
              class="ghost small"
              aria-label="Play {row.name}"
              on.click={open(:playing(row.id))}
            >
              "Play"
            </button>
            <button
              class="ghost small"
              aria-label="Edit {row.name}"
              on.click={open(:editing(row.id))}
            >
              "Edit"
            </button>
            <button class="ghost small icon" aria-label="Delete {row.name}" on.click={delete(row)}>
              <Icon name={icons.trash_2}/>
            </button>
          </div>
        }
      }
    </data_table.Table>
    <footer class="row"><button class="end" on.click={on.close()}>"Close"</button></footer>
  </dialog.Dialog>
}
