// The cook's book: the kitchen that's saved in this browser. No cost is ever saved, so none can go
// stale.
import storage
import ./rules/costing
import ./sample

live store = storage.slot("kitchen", sample.bistro(), area: :unsent)

pub live kitchen = @store.value
pub live costs = costing.cost_everything(@kitchen)
