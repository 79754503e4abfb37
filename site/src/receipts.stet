// Keeps a link's sketch from being saved over. After a crash, the last save comes back over
// whatever this page has saved in its first moment, and nothing says whether that's still to come.
//
// So a link leaves a receipt in the saved text, and each later save passes that on until it
// expires, whatever becomes of the sketch. If the receipt goes early, a save was made without
// knowing of the sketch, which is then taken in again.
import page
import ./pad
import ./rules/saved { Receipt }
import ./rules/sketch { Sketch }
import ./saving
import ./typing

const lifetime = 1m

pub action take_in(shared: Sketch) {
  overlap if running

  receipt = Receipt { id: page.uuid(), expires: Clock.now() + lifetime }
  loop {
    pad.open_or_add(shared)
    saving.add_receipt(receipt)
    await until not saving.saved_receipts.has(receipt)
    if has_expired(receipt, Clock.now()) { return }
    await typing.finish()
  }
}

// The receipts that a save has to keep from the one that it replaces.
pub fn passed_on(earlier: [Receipt], now: Moment) -> List<Receipt> {
  earlier.filter(receipt => not has_expired(receipt, now))
}

fn has_expired(receipt: Receipt, now: Moment) -> Bool { now >= receipt.expires }
