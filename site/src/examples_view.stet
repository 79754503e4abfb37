// The traces that have been kept, with what each requirement makes of each of them.
import fields
import icons { Icon }
import extra/data_table
import ./controls { IconButton }
import ./keys
import ./pad
import ./playhead
import ./requirement_view { VerdictBadge }
import ./rules/judge { judge }
import ./rules/sketch { Example, letter, max_examples }
import ./rules/trace { Trace }
import ./rules/verdict { Verdict }

// The table is only given each example's place. The cells look the rest up.
data Row { index: Int }
Row is fields.Fields

data Outcome { verdict: Verdict, is_intended: Bool }

// For each example, what each requirement makes of it at tick 0.
live outcomes = pad.sketch.examples.map(example => pad.sketch.requirements.map(formula => {
  verdict = judge(formula, example.trace)[0]
  Outcome { verdict, is_intended: verdict == example.intended }
}))

live letters = List.filled_by(pad.sketch.requirements.size, index => letter(index))

// With four requirements, these fit a window that's 1366 wide and has a scroll bar.
fn columns_for(names: [Text]) -> List<data_table.Column> {
  var columns: List<data_table.Column> = [
    headed("Name", 154), headed("Trace", 128), headed("Intended", 128),
  ]
  for name in names { columns.push(headed(name, 120)) }
  columns.push(data_table.actions_column("Delete", width: 48))
  columns
}

fn headed(heading: Str, width: data_table.Width) -> data_table.Column {
  data_table.column(heading, heading, sortable: false, width: width, has_data: false)
}

pub fn put_on_board(trace: Trace) {
  pad.change(sketch => sketch.trace = copy trace)
  playhead.move_to(0)
  playhead.select(playhead.requirement, [])
  Window.scroll_into_view("board-top")
}

pub view Examples() {
  live rows = List.filled_by(pad.sketch.examples.size, index => Row { index })
  live columns = columns_for(@letters)
  live table = data_table.table(@rows, row => "{row.index}", @columns, is_paged: false)

  <section class="panel examples" tabindex="-1">
    <header><h2>"Examples"</h2><Scores/><KeepButton/></header>
    if @rows.is_empty() {
      <p class="muted">
        "Keep a trace and say which verdict you intend at tick 0. " "Every requirement is then checked against it."
      </p>
    } else {
      <data_table.Table table={@table} label="Examples" on.keydown={keys.keep_arrows(event)}>
        view cell(row, field) { <Cell index={row.index} field={field}/> }
      </data_table.Table>
    }
  </section>
}

view Scores() {
  total = @outcomes.size

  if total == 0 { return }
  for column, name in @letters key name {
    met = @outcomes.count(row => row[column].is_intended)
    <span class="badge score" class.success={met == total} class.warning={met < total}>
      "{name}: {met} of {total} as intended"
    </span>
  }
}

view KeepButton() {
  fn keep() {
    intended = playhead.parts[0].track[0]
    pad.change(sketch => sketch.keep_trace(intended))
  }

  <button class="primary small" disabled={not pad.sketch.can_keep_trace()} on.click={keep()}>
    <Icon name={icons.bookmark}/>
    if pad.sketch.is_trace_kept() {
      "This trace is kept"
    } else if pad.sketch.can_keep_trace() {
      "Keep this trace"
    } else {
      "A sketch keeps up to {max_examples}"
    }
  </button>
}

view Cell(index: Int, field: Str) {
  fn change(make_change: fn(edit Example)) {
    pad.change(sketch => make_change(edit sketch.examples[index]))
  }

  example = pad.sketch.examples.get(index) else return

  match field {
    "Name" => <input
      class="quiet"
      aria-label="Name of example {index + 1}"
      maxlength="60"
      value={example.name}
      on.change={if not value.is_blank() { change(it => it.name = value.trim()) }}
    />
    "Trace" => <Thumbnail name={example.name} trace={example.trace}/>
    "Intended" => {
      <select
        aria-label="Intended for {example.name}"
        value={example.intended}
        on.change={change(it => it.intended = value)}
      >
        for verdict in Verdict.all { <option value={verdict.name}>{verdict.word}</option> }
      </select>
    }
    "actions" => {
      <IconButton
        label="Delete {example.name}"
        on.click={pad.change(sketch => { _ = sketch.examples.remove(index) })}
      >
        <Icon name={icons.x}/>
      </IconButton>
    }
    else => {
      column = @letters.find(field) else return
      outcome = @outcomes[index][column]
      <span class="outcome">
        <VerdictBadge verdict={outcome.verdict}/>
        if not outcome.is_intended { <small class="warning">" not as intended"</small> }
      </span>
    }
  }
}

view Thumbnail(name: Str, trace: Trace) {
  <button
    class="plain thumbnail"
    aria-label="Open {name}"
    data-tip="Put it on the board"
    aria-pressed={trace == pad.sketch.trace}
    on.click={put_on_board(trace)}
  >
    <svg
      viewBox="0 0 {trace.length} {trace.signals.size * 10}"
      preserveAspectRatio="none"
      height={trace.signals.size * 14}
      aria-hidden="true"
    >
      if trace.loop_start is some(start) {
        <rect class="repeated" x={start} y="0" width={trace.length - start} height="100%"/>
      }
      for row, signal in trace.signals {
        <rect class="baseline" x="0" y={row * 10 + 8} width={trace.length} height="1"/>
        for stretch in signal.stretches(trace.length).filter(it => it.value) key stretch.span.from {
          <rect
            class="pulse"
            x={stretch.span.from}
            y={row * 10 + 2}
            width={stretch.span.ticks()}
            height="7"
          />
        }
      }
    </svg>
    if trace.loop_start is some(start) { <small>"repeats from {start}"</small> }
  </button>
}
