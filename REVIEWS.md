# Reviews

## 2027-01-08, of f37d095

Two bugs, both in Add a line. None was found in costing or in swaps. Everything below was seen in Chromium, and starts from the sample bistro unless it says otherwise.

### Bugs

**1. Eight slices of a new ingredient are saved as eight whole loaves.**

- **Input:** On Onion soup, type `8 slices sourdough` and press Enter. The form for a new ingredient opens with the name "slices sourdough". Correct that to "Sourdough", make it a case of 6 pieces at $30, and save.
- **Right answer:** The page asks how much, from blank, since Sourdough has no measure called a slice, and nobody typed pieces. It does ask if the case is 6 lb. README.md gives the same rule for an offered measure whose word doesn't become one.
- **What it did:** It added "8 pieces Sourdough" at $40.00, with no question or notice. A portion went from $3.73 to $8.73.
- **Also:** In an empty kitchen, type `6 cloves garlic` on a new dish. Correct the name to "Garlic", a bag of 1 lb at $5.40, whose whole piece weighs 50 g. That added "6 pieces Garlic" at $3.57, which is six heads.

**2. Five grams of cloves, the spice, are saved as five cloves of garlic.**

- **Input:** Give Garlic a measure "clove" of 4 g. On Coq au vin, type `5 g cloves` or `5g cloves`, and press Enter.
- **Right answer:** The form for a new ingredient "cloves" opens, since the line gives a weight and doesn't name garlic. That's the first offer before Garlic has the measure, and for `1 tsp cloves` or `2 g of cloves` afterward. README.md says that a unit's word can't be a measure, and that a number is never saved with a measure that you didn't name.
- **What it did:** The first offer was Garlic, and Enter added "5 cloves Garlic" at $0.27. That's another ingredient, and 20 g of it.

### For the owner to decide

- **Should a new trim ask about counts?** README.md names this gap. Change Thyme's trim from 35% to 0%, and Veal stock's ½ bunch goes from 0.325 oz of leaves to 0.5 oz, with no question or notice. A later swap for Parsley then writes 0.5 oz.
- **Should a new batch size say what it reached?** That it never asks is already decided. But add `1/4 batch veal stock` to Coq au vin, and change the stock's batch from 8 qt to 16 qt. The line now means 4 qt, and each recipe that takes the stock by the quart has a new cost. No recipe is shown before and after, as it would be for a price.
- **Should Raw purchases take part of a batch?** Type 3.5 in Veal stock's "Batches to make". The order beside it is for one batch: 15 lb of bones, where 3 batches take 45 lb. Nothing warns until Enter is pressed or the field is left, and then the notice is only "This isn't valid."
- **Should "Remove line" be refused in a form that's out of date?** Open Coq au vin's Red wine line, and swap Red wine for White wine in another tab. Save is refused, as README.md says. But "Remove line", under "How much Red wine?", removes the White wine line.
- **Should a refusal's notice go once the swap succeeds?** In the ticket's case 6, "That wasn't saved" stays for some seconds after the second Swap has worked. At 390 by 800 it covers the new costs.

### Tried, and found right

- **Costs and swaps:** 40 random kitchens, with every unit, trims up to 99%, measures and missing conversions, against a separate model in exact fractions. Each got one swap, with random recipes unticked. All 568 portion costs matched. The 31 swaps that were made kept every amount, and Undo brought the old costs back. The 9 that were refused as loops changed nothing.
- **The swap's form:** double clicks at four window sizes, Escape at each depth, Ctrl+Z inside it, a refusal on a phone, and a line's form open in another tab.
- **Saved work:** a swap, a price and Undo with the browser's storage full. Emptying the kitchen, restoring it and undoing both. Backups that were cut short or had a loop, and a saved kitchen that was cut short.
- **Odd input:** about 35 typed lines, names with accents, Chinese, emoji or markup, prices from $0 to the largest that fits, and menu prices on either side of the cost.
- **Size:** with 600 ingredients, 100 sauces and 200 dishes, opening the page, changing a price and unfolding a card each took about a second or less.

Printing on paper and other browsers weren't tried.

## 2027-01-08, second review, of d2aaf01

Four more bugs: one loses saved work, one saves a wrong amount, and two are small faults in printing. The code hasn't changed since the review above, so its two bugs are still open. Everything below was seen in Chromium, on the released build, and starts from the sample bistro.

### Bugs

**1. After a save has failed, Undo erases what another tab has saved.**

- **Input:** Change the price of Eggs to 53, so that a kitchen is saved, and open Coq au vin. Fill the site's storage, as by this in the console:

      for (let s = 1 << 22, i = 0; s >= 1;) try { localStorage.setItem("f" + i++, "x".repeat(s)) } catch { s >>= 1 }

  Add `2 tbsp butter`, and the page rightly warns that it couldn't be saved. In a second tab, change the price of Chicken legs from 118 to 190. That fits, and is still there after a reload. Then press Undo in the first tab.
- **Right answer:** Chicken legs stays at $190. README.md says that Undo forgets its steps when another tab makes a change, and with room in the storage it does.
- **What it did:** Chicken legs went back to $118, in both tabs and after a reload. The warning went away, neither tab gave a notice, and the second tab's Undo was disabled. A dish that the second tab had deleted came back in the same way.
- **Also:** Before the Undo, the first tab still costs Coq au vin's chicken at the old price, $16.39 and not $26.39. And once the second tab has saved, lines that are added in the first stay unsaved, with the warning, even after the storage has been freed.

**2. A pound and four ounces of a new ingredient is saved as a pound.**

- **Input:** On Coq au vin, type `1 lb 4 oz lardons` and press Enter. The form for a new ingredient opens with the name "4 oz lardons". Correct that to "Lardons", make it a case of 10 lb at $80, and save.
- **Right answer:** The line is 1¼ lb at $10.00, or the page asks how much. The cook typed 20 oz, and the form never shows the amount that it's about to add.
- **What it did:** It added "1 lb Lardons" at $8.00 and cleared the typed text, with no question or notice. The dish's margin reads 72.3%, which meets its target of 72%. With the whole 20 oz it would be 71.1%, which misses.
- **Also:** `1 kg 500 g lardons` added 1 kg, and `1 cup plus 2 tbsp milk` added 1 cup. The steps are like those of the first review's bug 1, but here a unit is typed and no pieces are involved, so check this one separately.

**3. An order of 16 ingredients prints an empty first sheet.**

- **Input:** On Steak frites, add `2 tbsp flour`, `1 cup white wine` and `1 cup heavy cream`. Open Raw purchases, and print on Letter paper.
- **Right answer:** The order starts on the first sheet, as one of 13 ingredients or of 150 does.
- **What it did:** The first sheet had only the heading "Cost of a Plate", and the whole card was on the second.

**4. A large incomplete order prints over the slip beside it.**

- **Input:** On Steak frites, add `100 g red wine`. Open Raw purchases, type 300 portions, and print on A4.
- **Right answer:** Both the order and the slip can be read.
- **What it did:** The Cost column covered the slip's left edge, and cut into "Portion cost", "Target margin" and "Menu price". Wider rows hide more. No figure was hidden.

### For the owner to decide

- **Should `1 egg` mean Eggs before Eggplant?** Add Eggplant, a case of 24 pieces at $30. Then `1 egg` and Enter add "1 piece Eggplant" at $1.25. Likewise `1 lemon` offers Lemongrass first, and `1 kg potato` Potato starch. The list does show it, but the singular is how a cook writes one of something.
- **Should "portions" of an ingredient ask how much?** `4 portions baguette` is added at once as four whole baguettes, at $10.00.
- **Should a backup with a misspelled field be refused?** README.md invites repairing a file by hand. With Hanger steak's `"trim"` spelled `"trm"`, it's restored with no trim and no warning, and Steak frites falls from $10.72 to $9.19 a portion.

### Tried, and found right

- **Printing, to PDF:** an unfolded card of six sheets and an order of 150 ingredients, which print rows that the screen hasn't drawn.
- **Prices:** 13 spellings such as `1,250.00`, `$170` and `170.555`, by Enter and by Tab, and commas in German, French and Arabic browsers. Bad prices, trims and portions in forms. Changing prices while the Pantry is sorted by price.
- **Moving about:** Back with a menu price half typed, both accepted and declined. Leaving a card by Duplicate or from a line's form, deleting from a form with unsaved changes, and changing a line by keyboard.
- **Backups:** with a byte order mark, Windows line ends, a repeated id, the same text twice, and odd ids such as `__proto__`. A browser that blocks storage gets the warning.
- **Two tabs:** about 1,700 random clicks, entries, Undos and Redos across two tabs. Nothing panicked, and after each run both tabs showed the same figures as a fresh one.
- **Size:** with 1,500 ingredients and 700 dishes, no step took more than 1.5 seconds.

A real printer, a real phone and other browsers weren't tried.
