// The editor's buttons and fields, which can do all that dragging can.
import browser
import icons { Icon }
import widgets/shortcuts
import widgets/toasts
import ./commands
import ./current
import ./editor
import ./paint/colors
import ./rules/layout { Part, max_pieces }
import ./rules/made { longest_name, name_from }
import ./rules/piece {
  Extent, Form, Spot, gentlest, last_x, last_y, longest_side, shortest_side, steepest,
  steps_a_meter,
}
import ./rules/shot { line_at }

// A new pool or slope lies right across the fairway, as most of the course's do.
const new_pool = Extent { width: 40, height: 120 }

const new_forms: List<Form> = [
  :patch(:cornstarch, new_pool),
  :patch(:custard, new_pool),
  :patch(:blue_gel, new_pool),
  :patch(:berry_gel, new_pool),
  :patch(:turf, Extent { width: 40, height: 30 }),
  :post,
  :slope(Extent { width: 40, height: 100 }, 0, 20),
]

pub view Palette() {
  <section class="panel pieces" aria-label="Pieces to add">
    <span>"Add"</span>
    for i, form in new_forms key i {
      <button
        class="small"
        aria-label="Add {form.label().lower_ascii()}"
        on.click={editor.add(form)}
      >
        match form {
          :patch(material, _) => <span
            class="swatch"
            style.background-color={colors.body(material)}
          ></span>
          :slope(_, _, _) => <Icon name={icons.chevrons_right}/>
          :post => <Icon name={icons.circle_dot}/>
        }
        {form.label()}
      </button>
    }
  </section>
}

// Everything that can be selected, with the front piece last.
live parts: List<(Part, Text)> = [(:marker(:tee), "Tee"), (:marker(:cup), "Cup")]
  + List.filled_by(editor.layout.pieces.size, i => {
    (:piece(i), "{i + 1}. {editor.layout.pieces[i].form.label()}")
  })

fn rename(typed: Str) {
  name = name_from(typed)
    else return toasts.show("A name has 1 to {longest_name} characters.", kind: :error)

  editor.rename(name)
}

pub view Inspector() {
  live position = @parts.find_where(it => it.0 == editor.selected) else panic("it's always a part")
  live spot = editor.layout.spot_of(editor.selected)

  <section class="panel inspector" aria-label="Your hole">
    <Field class="whole" label="Name">
      <input key={current.made_id} value={current.made?.name else ""} on.change={rename(value)}/>
    </Field>
    <label class="whole">
      "Selected"
      <select id="selected" value={@position} on.change={editor.select(@parts[value].0)}>
        for i, part in @parts key i { <option value="{i}">{part.1}</option> }
      </select>
    </label>
    <Measure
      label="X (m)"
      steps={@spot.x}
      least={0}
      most={last_x}
      on.set={editor.move(Spot { ..@spot, x: value })}
    />
    <Measure
      label="Y (m)"
      steps={@spot.y}
      least={0}
      most={last_y}
      on.set={editor.move(Spot { ..@spot, y: value })}
    />
    if editor.selected is :piece(index) and editor.layout.pieces.get(index) is some(piece) {
      <PieceFields index={index} form={piece.form}/>
    }
    <p class="muted">
      "X runs along the table and Y across it, in steps of 5 cm. "
      "{editor.layout.pieces.size} of {max_pieces} pieces."
    </p>
  </section>
}

view PieceFields(index: Size, form: Form) {
  if form.extent() is some(extent) {
    <Measure
      label="Width (m)"
      steps={extent.width}
      least={shortest_side}
      most={longest_side}
      on.set={editor.reshape(index, form.resized(Extent { ..extent, width: value }))}
    />
    <Measure
      label="Height (m)"
      steps={extent.height}
      least={shortest_side}
      most={longest_side}
      on.set={editor.reshape(index, form.resized(Extent { ..extent, height: value }))}
    />
  }
  if form is :slope(extent, direction, steepness) {
    <Measure
      label="Pulls toward (°)"
      steps={direction}
      steps_a_unit={1}
      least={-360}
      most={360}
      on.set={editor.reshape(index, :slope(extent, line_at(value), steepness))}
    />
    <Measure
      label="Pull (m/s²)"
      steps={steepness}
      steps_a_unit={10}
      least={gentlest}
      most={steepest}
      on.set={editor.reshape(index, :slope(extent, direction, value))}
    />
  }
  if form != :post {
    <button
      disabled={editor.layout.is_at_front(index)}
      on.click={
        editor.bring_to_front(index)
        Window.focus("selected")
      }
    >
      "Bring to front"
    </button>
  }
  <button
    on.click={
      editor.remove(index)
      Window.focus("selected")
    }
  >
    "Remove"
  </button>
}

// A number that goes in whole steps. One that's typed between two goes to the nearer.
view Measure(
  label: Str,
  steps: Int,
  least: Int,
  most: Int,
  on.set: Int,
  steps_a_unit: Int = steps_a_meter,
) {
  fn in_units(count: Int) -> F64 { F64(count) / F64(steps_a_unit) }

  fn enter(typed: F64) {
    if in_units(least) <= typed <= in_units(most)
        and (typed * F64(steps_a_unit)).round().to_int() is some(nearest) {
      on.set(nearest)
    } else {
      toasts.show("{label} has to be from {in_units(least)} to {in_units(most)}.", kind: :error)
    }
  }

  <Field label={label}>
    <input
      type="number"
      min={in_units(least)}
      max={in_units(most)}
      step={in_units(1)}
      value={in_units(steps)}
      on.change={enter(value)}
    />
  </Field>
}

// Ctrl+Z in a field takes back its typing, or else undoes an edit. The browser's own undo would put
// back an old entry as if it were new typing, and entering that would cost the hole its par.
view Field(label: Str, children: view(), ...label) {
  var is_typing = false

  // Typing is taken back by drawing a new field. If the old one were given its text back, the
  // browser could miss the next entry.
  var times_drawn = 1

  fn press(event: KeyEvent) {
    if event.key == "Enter" { @is_typing = false }
    if shortcuts.keys_of(event) != commands.undo_keys { return }
    event.prevent_default()
    if event.repeat { return }

    // A number that can't be read has no value, and stays in its field even after Enter.
    if @is_typing or document.active_element?.as<HTMLInputElement>()?.value == "" {
      @is_typing = false
      @times_drawn += 1
    } else {
      editor.undo()
    }
  }

  fn refocus(redrawn: HTMLElement) {
    if @times_drawn > 1 and redrawn.query_selector("input")?.as<HTMLInputElement>() is some(input) {
      input.focus()
    }
  }

  <label
    key={@times_drawn}
    on.mount={refocus(element)}
    on.input={@is_typing = true}
    on.change={@is_typing = false}
    on.focusout={@is_typing = false}
    on.keydown={press(event)}
    ...
  >
    {label}
    children()
  </label>
}
