// Keeps the sketches in the browser's storage, which all of its tabs share.
import json
import router
import storage
import widgets/toasts
import ./pad
import ./receipts
import ./rules/notebook { Notebook }
import ./rules/samples { samples }
import ./rules/saved { Receipt, SavedNotebook }

// Earlier versions of the page saved here.
var earlier_text = Storage.get(:local, "notebook")

// What the slot holds while nothing that can be read is saved in it.
live starting_point = readable(@earlier_text else "") else SavedNotebook.of(Notebook(samples()))

// Only the :unsent area outlasts a browser that's killed.
live slot = storage.slot(
  "notebook",
  @starting_point,
  from_text: text => readable(text),
  area: :unsent,
  on.outside_change: pad.catch_up(),
)

pub live saved_receipts = @slot.value.receipts

// After any event, a reload would bring back the sketches as they are.
tested claim @slot.has_failed or @slot.value.read()?.sketches == pad.notebook.sketches

task report_unreadable {
  is_earlier_unreadable = @earlier_text is some(text) and readable(text) is none
  if @slot.is_unreadable or (@slot.found is none and is_earlier_unreadable) {
    toasts.show(
      "Your saved sketches couldn’t be read. Their text is still in this browser’s storage.",
      kind: :error,
    )
  }
}

task guard_unsaved_work {
  run while @slot.has_failed

  await router.ask_before_leaving("Your changes couldn’t be saved. Leave anyway?")
}

pub fn load() -> Notebook {
  @slot.value.read() else panic("the slot only takes what's readable")
}

// Returns false, and saves nothing, if that would erase a save that this tab has missed. Full
// storage isn't a refusal, since the slot holds on to the sketches until there's room.
pub fn save(changed: Notebook) -> Bool {
  // Storage that's been cleared or damaged reads as the starting point, which is no one's new work.
  replaceable = [copy @slot.value.sketches, copy @starting_point.sketches]
  wanted = SavedNotebook.of(changed)
  now = Clock.now()
  @slot.change(saved => {
    if not replaceable.has(saved.sketches) { return false }
    saved = SavedNotebook { ..wanted, receipts: receipts.passed_on(saved.receipts, now) }
    true
  })
}

pub fn add_receipt(receipt: Receipt) { @slot.change(saved => saved.receipts.push(receipt)) }

fn readable(text: Str) -> SavedNotebook? {
  saved = try json.try_decode<SavedNotebook>(text)
  if saved.read() is none { none } else { saved }
}
