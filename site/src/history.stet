// The steps that Undo and Redo can take.
import extra/undo
import ./rules/kitchen { Kitchen }

var steps = undo.History<Kitchen>.new(max_steps: 100)

// Changes in a row that name the same gesture, such as the drag of a slider, are one step to undo.
var last_gesture: Text? = none

pub live can_undo = @steps.can_undo()
pub live can_redo = @steps.can_redo()

pub fn record(take before: Kitchen, gesture: Text?) {
  if gesture is none or gesture != @last_gesture { @steps.record(before) }
  @last_gesture = gesture
}

// Returns false if there's nothing to undo.
pub fn step_back(edit kitchen: Kitchen) -> Bool {
  if not @steps.undo(edit kitchen) { return false }
  @last_gesture = none
  true
}

// Returns false if there's nothing to redo.
pub fn step_forward(edit kitchen: Kitchen) -> Bool {
  if not @steps.redo(edit kitchen) { return false }
  @last_gesture = none
  true
}

pub fn forget() {
  @steps.clear()
  @last_gesture = none
}
