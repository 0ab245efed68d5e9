// The field for a price, in the pantry and on a dish's slip.
import ../rules/pricing { Price }
import ./unsaved { AskBeforeLeaving }

// A price is saved at Enter, or as the focus leaves, and Back and a reload do neither.
pub view PriceInput(label: Str, price: Price?, on.save: Price?) {
  var is_unsaved = false

  // An on.input on the field itself would put the saved price back after each key.
  <span class="input" on.input={@is_unsaved = true} on.focusout={@is_unsaved = false}>
    <span>"$"</span>
    <input
      aria-label={label}
      inputmode="decimal"
      value={price}
      on.change={
        @is_unsaved = false
        on.save(value)
      }
    />
  </span>
  if @is_unsaved { <AskBeforeLeaving/> }
}
