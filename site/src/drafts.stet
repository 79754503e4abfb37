// What's been typed for a requirement and not yet used. It's neither saved nor in Undo's history.
import ./rules/notebook { Notebook, RequirementId }

pub var texts = Map<RequirementId, Text>()

pub fn set(id: RequirementId, text: Str) { @texts[id] = text }

pub fn drop(id: RequirementId) { _ = @texts.swap_remove(id) }

// A draft goes when its requirement is changed or removed.
pub fn drop_outdated(before: Notebook, after: Notebook) {
  @texts.retain((id, _) => after.formula(id) is some(formula) and before.formula(id) == formula)
}

pub fn put_back(take earlier: Map<RequirementId, Text>) { @texts = earlier }
