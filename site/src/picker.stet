// The button on each part, which opens the ways to change it without typing.
import widgets/menus
import widgets/toasts
import ./pad
import ./rules/choices
import ./rules/formula { Delay, Formula, Interval, max_delay, max_parts }
import ./rules/notation
import ./rules/parts { Part }

pub view Picker(index: Int, part: Part) {
  live head = notation.head(part.formula)
  live names = pad.sketch.trace.names()

  fn put(replacement: Formula) {
    whole = choices.with_part(pad.sketch.requirements[index], part.path, replacement)
    if whole.part_count() > max_parts {
      return toasts.show("A requirement can have up to {max_parts} parts.")
    }

    pad.change(sketch => sketch.set_requirement(index, whole))
  }

  fn pick(replacement: Formula) {
    menus.close_popover()
    put(replacement)
  }

  <menus.Popover class="plain operator" popup_label="Change {@head}" popup_class="picker">
    view label() { {@head} }
    if part.formula.interval() is some(interval) {
      <IntervalFields
        interval={interval}
        on.change={put(choices.with_interval(part.formula, value))}
      />
    }
    <Choices
      title="Change to"
      options={choices.alternatives(part.formula, @names).filter(it => it != part.formula)}
      on.pick={pick(value)}
    />
    <Choices
      title="Put inside"
      options={choices.under_prefixes(part.formula)}
      on.pick={pick(value)}
    />
    <Choices
      title="Follow with"
      options={choices.joinings(part.formula, @names)}
      on.pick={pick(value)}
    />
    <Rearrangements formula={part.formula} on.pick={pick(value)}/>
  </menus.Popover>
}

// Each keystroke counts at once, since a picker that's closed never reports a change. It's applied
// to the interval as it was before the typing, so that the 1 of "12" doesn't drag the other end
// down.
view IntervalFields(interval: Interval, on.change: Interval) {
  var before = interval

  <div class="interval">
    "From"
    <DelayField
      label="First tick"
      delay={interval.first}
      on.begin={@before = interval}
      on.typed={on.change(choices.with_first(@before, value else @before.first))}
    />
    "to"
    <DelayField
      label="Last tick"
      delay={interval.last}
      on.begin={@before = interval}
      on.typed={on.change(choices.with_last(@before, value else @before.last))}
    />
    "ticks later"
  </div>
}

// Sends none while what's typed isn't a delay.
view DelayField(label: Str, delay: Delay, on.begin, on.typed: Delay?) {
  var draft: Text? = none
  live typed = read_delay(@draft else "{delay}")

  <input
    type="number"
    aria-label={label}
    aria-invalid={@typed is none}
    min="0"
    max={max_delay}
    value={@draft else "{delay}"}
    on.focus={on.begin()}
    on.input={
      @draft = value
      on.typed(@typed)
    }
    on.blur={@draft = none}
  />
}

fn read_delay(text: Str) -> Delay? { Delay.of(try text.to_int()) }

view Choices(title: Str, options: [Formula], on.pick: Formula) {
  if options.is_empty() { return }
  <h3>{title}</h3>
  <div class="choices">
    for i, option in options key i {
      head = notation.head(option)
      <button class="plain choice" aria-label="{title} {head}" on.click={on.pick(option)}>
        {head}
      </button>
    }
  </div>
}

view Rearrangements(formula: Formula, on.pick: Formula) {
  <div class="choices rearrangements">
    match formula {
      :signal(_) => {}
      :prefix(_, operand) => <button class="small" on.click={on.pick(operand)}>
        "Remove this operator"
      </button>
      :infix(operator, left, right) => {
        <button class="small" on.click={on.pick(:infix(operator, right, left))}>
          "Swap sides"
        </button>
        <button class="small" on.click={on.pick(left)}>"Keep left"</button>
        <button class="small" on.click={on.pick(right)}>"Keep right"</button>
      }
    }
  </div>
}
