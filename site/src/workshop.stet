// The workshop's panel.
import icons { Icon }
import ./bead { BeadIcon }
import ./board { Board }
import ./carry
import ./changes { Direction, label_of }
import ./complaints
import ./design { Design, Layout, Sort, water_rows, wire_rows }
import ./draft
import ./editor
import ./level { Chapter }
import ./picking
import ./questions
import ./span { Bend, signed }
import ./undoing
import ./verdict { Verdict }

pub view Workshop(drafted: Design) {
  design = carry.preview(drafted)

  <div class="canvas"><Board design={design}/></div>
  <section class="bench" aria-label="Workshop">
    <Report/>
    <div class="fields">
      <Things layout={design.layout}/>
      <Hinges bends={design.layout.start}/>
      <Setting design={design}/>
    </div>
    <Actions/>
  </section>
}

fn words_for(verdict: Verdict) -> Text {
  match verdict {
    :touching(_) => "The span starts touching something."
    :out_of_reach(_) => "The tip can never get there."
    :no_way_across => "There's no way across."
    :par(recording) => "Par {recording.size}"
  }
}

view Report() {
  verdict = draft.verdict else return

  <div class="report">
    <p class="verdict" class.sound={verdict is :par(_)} role="status">
      <Icon name={if verdict is :par(_) { icons.circle_check } else { icons.triangle_alert }}/>
      {words_for(verdict)}
    </p>
    <p class="note" class.refused={complaints.shown is not none} role="status">
      {complaints.shown?.reason else guidance()}
    </p>
  </div>
}

fn guidance() -> Str {
  if picking.picked is none { return "Add a thing, or pick one in the picture." }
  if undoing.is_placing {
    return "Press where it goes in the picture, or use the arrows."
  }

  "Drag it, or use the arrows."
}

view Things(layout: Layout) {
  <div class="things">
    <div class="adders" role="group" aria-label="Add a thing">
      for sort in Sort.all {
        <button aria-label="Add {sort.name}" on.click={editor.add(sort)}>"+ {sort.label}"</button>
      }
    </div>
    <fieldset class="movers" aria-labelledby="selected" disabled={picking.picked is none}>
      <span id="selected" aria-live="polite">
        if picking.picked is some(piece) { {label_of(piece, layout)} } else { "Nothing picked" }
      </span>
      for toward in Direction.all {
        <button class="icon" aria-label="Move {toward.name}" on.click={editor.nudge(toward)}>
          <Icon
            name={match toward {
              :left => icons.arrow_left
              :up => icons.arrow_up
              :down => icons.arrow_down
              :right => icons.arrow_right
            }}
          />
        </button>
      }
      <button class="icon" aria-label="Remove" data-tip="Remove" on.click={editor.remove_picked()}>
        <Icon name={icons.trash}/>
      </button>
    </fieldset>
  </div>
}

table next_bend(bend: Bend) -> Bend {
  :up       => :straight
  :straight => :down
  :down     => :up
}

view Hinges(bends: List<Bend>) {
  fn turn(hinge: Int) {
    var turned = copy bends
    turned[hinge] = next_bend(turned[hinge])
    editor.change(:set_hinges(turned))
  }

  <div class="hinges" role="group" aria-labelledby="hinges">
    <span id="hinges">"Hinges, from the base"</span>
    <button
      class="small icon"
      aria-label="Remove a hinge"
      data-tip="Remove a hinge"
      on.click={editor.change(:set_hinges(bends[..bends.size - 1]))}
    >
      <Icon name={icons.minus}/>
    </button>
    <button
      class="small icon"
      aria-label="Add a hinge"
      data-tip="Add a hinge"
      on.click={editor.change(:set_hinges(bends + [Bend.straight]))}
    >
      <Icon name={icons.plus}/>
    </button>
    <div class="beads">
      for hinge, bend in bends key hinge {
        <button class="plain" aria-label="Hinge {hinge + 1}: {bend.label}" on.click={turn(hinge)}>
          <BeadIcon bend={bend}/>
        </button>
      }
    </div>
  </div>
}

table sky_label(sky: Chapter) -> Str {
  :morning => "Morning"
  :sunset  => "Sunset"
  :night   => "Night"
}

view Setting(design: Design) {
  <div class="setting">
    <label>
      "Water"
      <select value={design.layout.water_row} on.change={editor.change(:set_water(value))}>
        for row in reverse water_rows.low..=water_rows.high {
          <option value={row}>"Row {signed(row)}"</option>
        }
      </select>
    </label>
    <label>
      "Wire"
      <select value={design.layout.wire_row} on.change={editor.change(:set_wire(value))}>
        for row in reverse wire_rows.low..=wire_rows.high {
          <option value={row}>"Row {row}"</option>
        }
      </select>
    </label>
    <label>
      "Sky"
      <select value={design.sky} on.change={editor.change(:choose_sky(value))}>
        for sky in Chapter.all { <option value={sky.name}>{sky_label(sky)}</option> }
      </select>
    </label>
    <label class="name">
      "Name"
      <input
        autocomplete="off"
        aria-invalid={complaints.blank_name is not none}
        value={complaints.blank_name else design.name}
        on.input={editor.rename(value)}
        on.focus={undoing.end_streak()}
      />
    </label>
  </div>
}

view Actions() {
  <div class="actions">
    <button disabled={not editor.can_undo} on.click={editor.undo()}>
      <Icon name={icons.undo_2}/>"Undo"
    </button>
    <button on.click={questions.ask_to_discard()}>"Discard"</button>
    <button data-tip="Keeps the draft for later" on.click={draft.leave()}>"Leave"</button>
    <button disabled={not draft.can_save} on.click={draft.try_out()}>"Try it"</button>
    <button class="primary" disabled={not draft.can_save} on.click={draft.save()}>"Save"</button>
  </div>
}
