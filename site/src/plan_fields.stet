// The editor's fields, beside a drawing that follows what's typed.
import editing { Draft }
import extra/code_view
import ../../share/design { Pattern, Row, letters_in }
import ../../share/pattern_text { Mistake }
import ../../share/pattern_tools { Tool }
import ../../share/picture { Picture }
import ../../share/yarns { Letter, Yarn, Yarns, alphabet, letter_count, position, usual_yarns }
import ../../src/plans { Plan }
import ./drawing { Chart, LockedRows }
import ./layout { Field }
import ./rewriting { rewriting }

type Reading = blank | valid(Pattern) | invalid(Mistake)

fn read_pattern(text: Str) -> Reading {
  if text.is_blank() { return :blank }
  :valid(pattern_text.parse(text) catch mistake { return :invalid(mistake) })
}

fn unused_letters(reading: Reading) -> List<Letter> {
  :valid(rows) = reading else return []
  used = letters_in(rows)
  alphabet.filter(letter => not used.has(letter))
}

// `locked` is how many rows can't be changed, and `children` are the form's buttons.
pub view PlanFields(
  edit plan: Draft<Plan>,
  locked: Size = 0,
  warning: Text? = none,
  children: view(),
) {
  live reading = read_pattern(@plan.pattern.text())
  live unused = unused_letters(@reading)

  // An unused letter has no field, so a bad name that it was left with would stop every save.
  task mend_hidden_names {
    restart on @unused

    for index in @unused.map(position) {
      if @plan.yarns[index].name.value() is none {
        @plan.yarns[index].name.set(usual_yarns[index].name)
      }
    }
  }

  <div class="halves">
    <div class="stack">
      <Field label="Name of the rug" value={edit @plan.title} required/>
      <PatternField pattern={edit @plan.pattern} reading={@reading}/>
      if warning is some(words) { <p class="alert warning" role="status">{words}</p> }
      if @reading is :valid(rows) {
        <fieldset>
          <legend>"Colors, as the weavers will hear them"</legend>
          <div class="yarns">
            for letter in letters_in(rows) {
              // allow(old-index): each letter's yarn always has the same position.
              <YarnFields letter={letter} yarn={edit @plan.yarns[position(letter)]}/>
            }
          </div>
        </fieldset>
      }
      <div class="row">children()</div>
    </div>
    <Preview reading={@reading} yarns={typed_yarns(@plan)} locked={locked}/>
  </div>
}

view PatternField(edit pattern: Draft<Text>, reading: Reading) {
  <div class="pattern">
    <label for="pattern">"Pattern"</label>
    <small class="muted">
      "A line for each row, and a letter for each knot: R is red, B blue, C cream, and any other letter is a color too. 5R 3B is short for RRRRRBBB."
    </small>
    <code_view.DraftCodeField
      id="pattern"
      value={edit @pattern}
      marks={marks(@pattern.text(), reading)}
    />
    <PatternTools pattern={edit @pattern} reading={reading}/>
  </div>
}

view PatternTools(edit pattern: Draft<Text>, reading: Reading) {
  live rewrites = rewriting(@pattern.text(), on.write: @pattern.set(value))
  live has_no_rows = reading is not :valid(_)

  fn apply(tool: Tool) {
    :valid(rows) = reading else return
    @rewrites.replace_with(pattern_text.write(tool.apply(rows)))
  }

  fn write_counts() {
    :valid(rows) = reading else return
    news = "The same knots are now written with counts."
    @rewrites.replace_with(pattern_text.write_counts(rows), news: news)
  }

  fn use_example() {
    @rewrites.replace_with(pattern_text.write(pattern_tools.example()))
  }

  <div class="row">
    for tool in Tool.all {
      <ToolButton label={tool.label} disabled={@has_no_rows} on.click={apply(tool)}/>
    }
    <ToolButton label="Write with counts" disabled={@has_no_rows} on.click={write_counts()}/>
    if reading is :blank {
      <ToolButton label="Use an example" on.click={use_example()}/>
    }
    if @rewrites.can_undo { <ToolButton label="Undo" on.click={@rewrites.go_back()}/> }
  </div>
  <small class="muted" role="status">{@rewrites.status}</small>
}

view ToolButton(label: Str, ...button) {<button type="button" class="small" ...>{label}</button>}

view YarnFields(letter: Letter, edit yarn: Draft<Yarn>) {
  <div class="yarn">
    <code>"{Char(letter)}"</code>
    <input type="color" aria-label="Shade of {Char(letter)}" value={edit @yarn.color}/>
    <div><input aria-label="Name of {Char(letter)}" value={edit @yarn.name} required/></div>
  </div>
}

view Preview(reading: Reading, yarns: Yarns, locked: Size) {
  <figure class="card preview">
    match reading {
      :blank => <p class="empty">"The rug is drawn here as you type."</p>
      :invalid(mistake) => <p class="alert warning" role="status">{mistake.message}</p>
      :valid(rows) => {
        picture = Picture { rows, yarns }
        <Chart picture={picture} label="The pattern as typed">
          if 0 < locked <= rows.size { <LockedRows picture={picture} count={locked}/> }
        </Chart>
        <figcaption>
          "{picture.width()} knots by {rows.size.with_noun("row", "rows")}. Row 1 is at the bottom, as on the loom."
          if locked > 0 { " The shaded rows are locked." }
        </figcaption>
      }
    }
  </figure>
}

// Underlines the line that has the mistake.
fn marks(text: Str, reading: Reading) -> List<code_view.Mark> {
  :invalid(mistake) = reading else return []
  end = text.lines().get(mistake.line - 1)?.size else return []
  [code_view.Mark { line: mistake.line, start: 0, end }]
}

// The drawing needs only the shades, so a name that's half typed doesn't stop it.
fn typed_yarns(plan: Draft<Plan>) -> Yarns {
  List.filled_by(letter_count, i => Yarn {
    name: usual_yarns[i].name,
    color: plan.yarns.get(i)?.color.value() else usual_yarns[i].color,
  })
}
