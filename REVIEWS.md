# Reviews

## 2027-01-08, of f37d095

Two bugs, both in Add a line. None was found in costing or in swaps. Everything below was seen in Chromium, and starts from the sample bistro unless it says otherwise.

### Bugs

**1. Eight slices of a new ingredient are saved as eight whole loaves.**

- **Input:** On Onion soup, type `8 slices sourdough` and press Enter. The form for a new ingredient opens with the name "slices sourdough". Correct that to "Sourdough", make it a case of 6 pieces at $30, and save.
- **Right answer:** The page asks how much, from blank, since Sourdough has no measure called a slice, and nobody typed pieces. It does ask if the case is 6 lb. README.md gives the same rule for an offered measure whose word doesn't become one.
- **What it did:** It added "8 pieces Sourdough" at $40.00, with no question or notice. A portion went from $3.73 to $8.73.
- **Also:** In an empty kitchen, type `6 cloves garlic` on a new dish. Correct the name to "Garlic", a bag of 1 lb at $5.40, whose whole piece weighs 50 g. That added "6 pieces Garlic" at $3.57, which is six heads.

**2. Five grams of cloves, the spice, are saved as five cloves of garlic.**

- **Input:** Give Garlic a measure "clove" of 4 g. On Coq au vin, type `5 g cloves` or `5g cloves`, and press Enter.
- **Right answer:** The form for a new ingredient "cloves" opens, since the line gives a weight and doesn't name garlic. That's the first offer before Garlic has the measure, and for `1 tsp cloves` or `2 g of cloves` afterward. README.md says that a unit's word can't be a measure, and that a number is never saved with a measure that you didn't name.
- **What it did:** The first offer was Garlic, and Enter added "5 cloves Garlic" at $0.27. That's another ingredient, and 20 g of it.

### For the owner to decide

- **Should a new trim ask about counts?** README.md names this gap. Change Thyme's trim from 35% to 0%, and Veal stock's ½ bunch goes from 0.325 oz of leaves to 0.5 oz, with no question or notice. A later swap for Parsley then writes 0.5 oz.
- **Should a new batch size say what it reached?** That it never asks is already decided. But add `1/4 batch veal stock` to Coq au vin, and change the stock's batch from 8 qt to 16 qt. The line now means 4 qt, and each recipe that takes the stock by the quart has a new cost. No recipe is shown before and after, as it would be for a price.
- **Should Raw purchases take part of a batch?** Type 3.5 in Veal stock's "Batches to make". The order beside it is for one batch: 15 lb of bones, where 3 batches take 45 lb. Nothing warns until Enter is pressed or the field is left, and then the notice is only "This isn't valid."
- **Should "Remove line" be refused in a form that's out of date?** Open Coq au vin's Red wine line, and swap Red wine for White wine in another tab. Save is refused, as README.md says. But "Remove line", under "How much Red wine?", removes the White wine line.
- **Should a refusal's notice go once the swap succeeds?** In the ticket's case 6, "That wasn't saved" stays for some seconds after the second Swap has worked. At 390 by 800 it covers the new costs.

### Tried, and found right

- **Costs and swaps:** 40 random kitchens, with every unit, trims up to 99%, measures and missing conversions, against a separate model in exact fractions. Each got one swap, with random recipes unticked. All 568 portion costs matched. The 31 swaps that were made kept every amount, and Undo brought the old costs back. The 9 that were refused as loops changed nothing.
- **The swap's form:** double clicks at four window sizes, Escape at each depth, Ctrl+Z inside it, a refusal on a phone, and a line's form open in another tab.
- **Saved work:** a swap, a price and Undo with the browser's storage full. Emptying the kitchen, restoring it and undoing both. Backups that were cut short or had a loop, and a saved kitchen that was cut short.
- **Odd input:** about 35 typed lines, names with accents, Chinese, emoji or markup, prices from $0 to the largest that fits, and menu prices on either side of the cost.
- **Size:** with 600 ingredients, 100 sauces and 200 dishes, opening the page, changing a price and unfolding a card each took about a second or less.

Printing on paper and other browsers weren't tried.
