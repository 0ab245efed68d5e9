# Cost of a Plate

A recipe costing card. It follows ingredients through trimming, unit conversions and house-made sauces to a cost per portion, and a menu price that meets your target margin. It runs in the browser, and saves your kitchen there.

It's written in Stet, whose pages are experimental. It has been tried only in Chromium.

    stet run --watch    # serves it at http://127.0.0.1:8080, and needs Node 22.15 or later
    stet prove
    stet test           # the page tests need Chromium
    stet release        # writes the site to site/dist

A host has to answer unknown paths, such as /pantry, with index.html.

## Using it

It opens on a sample bistro. Try these:

- Open **Steak frites** and press **Unfold all**, to follow the bordelaise down to a case of veal bones. **Raw purchases** turns the card into an order for any number of portions, and **Print** puts it on paper.
- In the **Pantry**, double the price of veal bones, and see which dishes fall under their target.
- On any card, type a line such as `1 1/2 tbsp butter` or `1/2 bottle red wine`. A new name can become an ingredient or a sauce on the spot. If it has to ask how much, as for `2 shallots` by the bag, the amount starts blank.
- Type `4 sprigs thyme`, and take the offer to make a sprig one of Thyme's own measures.
- Open **Red wine** in the Pantry, press **Use something else**, and cook with White wine.
- **Honey madeleines** is incomplete until you say what a cup of honey weighs (about 340 g).

The top bar has Undo and Redo, and a menu to download a backup, restore one or start an empty kitchen.

Back, a link or a reload asks first if a price or a form has something unsaved. Cancel and Escape don't ask, and nor does text that's left in Add a line. If the browser can't save a change, every screen says so until it can.

If another tab saves while this one has changes that couldn't be saved, this one forgets its Undo and Redo, and warns that it's **out of date** until you reload it. It goes on showing its own kitchen, and its backup has the unsaved changes. You can still make changes there, and undo those, but none is saved. The two kitchens aren't merged, so restoring that backup replaces what the other tab saved.

If the saved kitchen can't be read, the page shows the sample, with a warning that offers the damaged text as cost-of-a-plate-damaged.json, exactly as it was saved. The menu offers it too, for as long as the browser holds it. Once it's repaired, restore it as you would a backup. If this happens more than once, only the latest text is offered.

## Changing how you buy something

When an ingredient is saved with **another kind of pack, which holds a different amount:**

- Every line that counted the old pack is rewritten as what it held, in the unit of the old pack's size, so "1 bottle" becomes "750 ml". Other lines stay as written.
- A weight or a volume is what was left after the old trim, so half of a 1 oz bunch with 35% trim becomes 0.325 oz. Pieces lose nothing.
- From then on it's an ordinary line. If it needs a conversion that isn't stated, the cost is incomplete.
- A notice names the recipes that were rewritten. One Undo brings back the ingredient and the lines together.
- If an amount can't be kept exactly, the change is refused with the reason, and nothing changes. A line holds what you could type: a decimal or a fraction, with up to six digits in each part.

If **the new kind of pack holds just as much,** in any unit or by a conversion that you've stated, lines keep their count under the new name. But if the old pack was sized by weight or volume, and the same save changes the trim, they're rewritten as above. An ounce of picked leaves puts more in a recipe than an ounce on the stalk.

If **the same kind of pack gets another size,** the page can't tell a corrected mistake from a bigger bottle. So if any line counts that pack, it asks, and lists each one with what it held after trimming.

- **Keep the amounts** rewrites them all as above. **Keep the counts** leaves "1 bottle" as "1 bottle", of the new size. Either is one step to undo.
- Nothing is saved until you choose, and a second Enter or a double click on Save chooses neither. After a refusal the question stays open. Its Back button and Escape return to the form as you left it.
- It doesn't ask if the size is the same, in any unit or by a stated conversion, whatever happens to the price, trim or conversions. To compare 750 g with 750 ml, it uses the conversion that you're saving, or the old one if you've just removed it.

Batches and portions stay as they are, and never ask.

If another tab changes the pack or its size while you're writing a line or duplicating a recipe, a count of the old pack is refused. So is the form for any line or item that another tab has since edited or removed. Open it again.

## Cloves, sprigs and ladles

An ingredient or a sauce can have any number of **measures** of its own, which you state in its form. A dish has none. They go into backups and a duplicated sauce.

- Each has a one-word name, a one-word plural (the name and "s", unless you give one), and a size in one of the usual units. An ingredient's is "trimmed", unless you mark it "as bought".
- Whatever its capitals, a name or plural can't be a word that Add a line reads as a unit or a batch, that item's own pack, or another of its measures. Other packs' names are fine. A backup that breaks this rule is refused.
- A count costs what that many times the size would cost as a line, but an as-bought measure has no trim added. One sized in pieces loses nothing either way. A measure is never a conversion.
- A line reads "6 cloves", and its working starts with what that comes to. Raw purchases keep the usual units.

**In Add a line,** `6 cloves garlic`, `6 cloves of garlic` and `6 garlic cloves` are added at once, if Garlic has that measure. An item's name that's typed whole wins, and so does a line that would be added at once without measures. A line with a unit after its amount never counts a measure, so `5 g cloves` isn't Garlic. The exception is a unit's word that begins a name that's typed whole, as in `2 pound cake slices`.

An amount, an unknown word and the whole name of an ingredient or sauce, as in `4 sprigs thyme`, also offer to make the word a measure. The word may come last too, and can't be a unit or any pack's name. The offer is the last in the list, so Enter doesn't take it. The form opens with the word as its name, less a final "s" if the amount is above one, and a blank size. Saving adds the line if the word is then one of its measures, and otherwise asks how much, from blank. As with a new ingredient, the form and the line are a step each to undo.

**When a measure changes:**

- A new name or plural changes only the wording.
- A new size, or a switch between trimmed and as bought, asks **Keep the amounts** or **Keep the counts** if any line counts it. The same size in another unit of the same kind doesn't ask. A size of another kind does, even if a conversion makes it equal.
- Removing it rewrites its lines without a question.
- A line is rewritten as what it held, in the unit of the old size. An as-bought weight or volume is what was left after the old trim. The notice, and the refusal of an amount that can't be kept exactly, are as for packs.
- A save asks once at most, about packs and measures together, and the answer covers just the lines that it lists. If another tab slips in a line that wasn't listed, that keeps its amount.
- A save is one step to undo. If it moves a cost, the recipes that use the item are shown before and after: in the Pantry for an ingredient, and above the card for a sauce.
- A count of a measure that another tab has since resized, switched or removed is refused.

## Using something else

The form of an ingredient or a sauce that's in use has **Use something else**. It's disabled while the form has unsaved changes, which include a measure that Add a line has just offered. Pick another ingredient or sauce, by typing its name or from the list, untick any recipe that should keep the old one, and press **Swap**. Cancel and Escape go back to the form, though if the list is open, Escape closes that first.

In each ticked recipe, every line for the old item becomes a line for the new one, in the same place:

- A weight, a volume or a number of pieces stays as written.
- A count of packs, batches or one of the old item's own measures becomes what it held, in the unit of its size, as in the sections above. That's so even if the new item has the same pack, or a measure of the same name.
- The line is costed by the new item's own price, trim and conversions, so it may be incomplete. If the recipe already has the new item, both lines stay.

The swap is one step to undo, and the old item stays in the kitchen. The ticked recipes, and all that they end up in, are shown before and after, even if no cost moved: in the Pantry, and above any card.

A swap is made whole or not at all. If it's refused, your pick and ticks stay, and the notice names one recipe that's in the way:

- one with an amount that can't be kept exactly
- one that would end up inside itself, because it's the sauce that you picked or is in that sauce
- one that another tab has deleted, or taken the old item out of, unseen

It's refused too if another tab has edited the old item since its form was opened, or has removed the new one. A line that another tab adds to a ticked recipe is swapped with the rest. A form that another tab has open on a swapped line can't be saved.

An item's form, and the swap's, keep their buttons in view while the rest scrolls.

## The rules

### Proved

These rules are about exact figures, before they're rounded to be shown, and about work that finishes without a panic. They have three gaps in common, which are only tested:

- **The page around them:** that it reads what you type, passes on your picks, ticks and answers, and shows the results and the reasons in the right words. It also refuses some saves of its own accord, as for a name that's taken or a change in another tab.
- **Which amounts have too many digits.** A pack, a measure or a swap is refused if a rewritten line would have too many. It's proved that nothing then changes, but not where that limit lies.
- **Saving and backups:** writing a kitchen out as text, and reading it back.

The files named here are in site/src/rules, apart from app.stet, unfolding.stet and words.stet in site/src.

**Recipes** (kitchen.stet)

- **A recipe never contains itself,** through any chain of others. It never uses something that has been deleted, or counts a measure that its item doesn't have. That holds for a kitchen from a file too.
- **A recipe is refused just when it would break that rule,** when two of its lines share an id, or when a sauce's changed measure would leave a line with too many digits. The reason given is true, though which recipe is blamed for the digits is only tested. A kitchen that passed these checks always passes them again.
- **A deletion is refused just when a recipe uses the item.**
- **The recipes that an item "ends up in" are just those that have it at some depth.** Changing that item alone moves no other recipe's cost (also promises.stet).

**Costs** (costing.stet, meaning.stet, promises.stet)

- **A changed price reaches every dish.** Each recipe costs exactly what you'd get by working down to today's prices, with trim and conversions. If a price rises or falls, so does the cost of every complete recipe that has that ingredient at any depth, though perhaps by less than a cent.
- **Each line costs its share of a pack or a batch, and the lines add up to the total.** A cost per pound, cup or other unit is that unit's share too (summary.stet).
- **Volume is converted to weight, or back, only by that item's own stated conversion.** Without one, the recipe and every recipe above it are incomplete (items.stet, units.stet).
- **A cost is incomplete just when a conversion, a price or a recipe's lines are missing somewhere in it.** It's then written with a `+` or as `$?`. The reasons listed are all real, and none is left out (words.stet, tracing.stet).
- **A count of a measure costs exactly what the amount that it holds would cost, in every recipe above it,** and is incomplete just when that would be. An as-bought weight or volume holds what's left after trimming (counting.stet).

**Unfolding and ordering** (unfolding.stet, promises.stet, tracing.stet, ordering.stet)

- **An unfolded sauce has a row for each of its lines, scaled to as much as is used,** at any depth. Their costs add up to the sauce's own row. Under a line that can't be converted, no row has an amount or a known cost.
- **The amount at the start of each step of the working is right.** The rest of the step, with the sizes and prices that it quotes, is only tested.
- **The raw purchases are just the ingredients in the recipe, with every use of each added together.** What's used comes to exactly the card's total for that many batches. An amount is incomplete just when some line on the way to it can't be converted.
- **An order is rounded up to the next whole pack and no further,** up to 9 × 10¹⁸ packs. The untrimmed amount and the cost beside it are for what's used, and not for the whole packs.

**Menu prices** (pricing.stet, summary.stet)

- **The suggested price is the lowest that meets the target margin and is rounded as you asked.** It's never below the portion's cost. An incomplete dish gets no price or margin.
- **A complete dish is "On target" just when its menu price meets the target,** "Under target" just when it misses, and "No menu price" just when there's none.
- **The margin is what's left of the menu price after one portion,** rounded down to a tenth of a percent. It never contradicts the badge.
- **A complete dish always has a suggested price,** and a margin if its menu price is above $0, so long as a portion costs at most a trillion dollars.

**Packs and measures** (kitchen.stet, repacking.stet)

- **Another pack or pack size never changes how much goes into a recipe, unless you keep the counts.** Nor does renaming, resizing, switching or removing a measure. A new trim or batch size isn't covered: ½ bunch, 2 as-bought heads and ¼ batch stay as written, though they then put in more or less.
- **The lines to ask about are just those that count a resized pack, or a resized or switched measure.** Keeping the counts affects no others.
- **Lines are rewritten just when the sections above say,** in the unit of the old size. Saving an item changes nothing else in any other item.
- **An ingredient is refused just when a rewritten line would have too many digits.** Which recipe is blamed is only tested.
- **Another kind of pack changes no recipe's cost,** or whether it's complete, if the price by weight, volume or piece is the same, and so are the trim, conversions and measures (same_rate.stet).

**Swaps** (kitchen.stet, swapping.stet)

- **A swap changes what a line is for, and never how much goes in.** Each line has the same trimmed weight, the same volume or the same number of pieces as before. One in a usual unit stays as written, and a count is put in the unit of its old size.
- **A swap changes all the old item's lines in the ticked recipes and nothing else, or it changes nothing.** Each line keeps its place.
- **A swap is refused just when a ticked recipe would end up inside itself, or would have a line with too many digits.** It names such a recipe.
- **The recipes that a swap reached are just the ticked ones and all that they end up in.**

**Replacing the kitchen** (app.stet)

- **Restoring a backup, loading the sample or starting empty happens only after you've said yes.** The proof is about `book.replace_all`, which all three use, and rests on Stet's experimental model of a page. It doesn't rule out other ways to lose a kitchen. Undo and Redo don't ask, and if the saved kitchen can't be read, the sample takes its place unasked, as "Using it" describes.

### Checked at run time

- Stet's greatest common divisor isn't proved, so on every call its answer is checked to divide both parts of a fraction. That fractions end up in their lowest terms is only tested.
- Nothing is proved never to panic. A lookup of an item or a measure that isn't in the kitchen panics, and doesn't give a wrong figure.

### Only tested

- What the proofs share with the code: the sizes of the units, the steps that prices round to, and which unit suits a figure.
- Reading typed amounts and lines, finding the item or the measure that a word means, which names a measure may have, and rounding figures to show them.
- That a number in Add a line is never saved with a weight, volume, pack, batch or measure that you didn't name, that a typed weight or volume is never saved as a count, unless its word begins a whole name, and that measures change no line that's added at once without them.
- That a new item that you've renamed is never added without asking how much.
- That an order is for the number that stands above it.
- That Undo and Redo never erase what another tab has saved, even after a save has failed. Two tabs are compared with a model. A browser has no lock on its storage, so of two saves within a few milliseconds, one may still be lost.
- That a rewritten line can be saved again unchanged. Which amounts can be rewritten is compared with a model in whole numbers.
- That the page gives the rules the right values: today's kitchen with its own costs, and the portions to cook as a number of batches. "Food cost" is worked out there too, as 100% less the margin.
- Which rows Unfold all opens, that no two rows are mistaken for each other, and the list of recipes that were rewritten.
- What you can pick in Add a line and in a swap, in what order, and that the page asks before it keeps a count.
- The rest of what the page does: drawing, forms, saving, the warnings about unsaved work, backups, downloading a damaged kitchen, Undo, and two tabs at once, with the saves that it refuses because of them. Printing is tested by its styles, and not on paper.

## Where the brief is silent

- Margin is the share of the menu price that's left after food, so 70% is a food cost of 30%. Labor and tax aren't counted.
- A weight or a volume in a recipe is taken after trimming: 80 g of onion with 20% trim costs 100 g. Pieces and packs are counted as they come, so 2 onions cost 2 onions.
- A piece, like a spoonful, has a weight only if you state one. A sauce needs its own conversions. One dish can go into another by the portion or the batch.
- `$2.64+` means that only that much of a cost is known, and `$?` that less than a cent is. A price of $0 is a price, and a blank one isn't.
- Each figure is rounded by itself, so lines as shown may not add up to the total's last cent.
- Money is in dollars, and spoons, cups, pints and gallons are the US ones. "oz" is a weight.
- In Add a line and in a swap, a name that's typed whole is offered first, and then one that's what you typed with "s" or "es" added. So `1 egg` is Eggs, and not Eggplant. No other plural is known: `berry` doesn't find Berries.
- A line takes only one amount. In `1 lb 4 oz lardons`, the "4 oz" is read as part of the name, so type `20 oz lardons`.
- If you save a new ingredient or sauce from Add a line under any name but the one that was offered, capitals apart, the page asks how much, from blank.
- In Add a line, a name that's typed whole keeps a number or a unit at its start. So "1 pound cake" is one Pound cake, unless you also have a Cake.
- In Raw purchases, "Batches to make" takes any amount that a line does, and "Portions to cook" a whole number. A blank means one batch. While the field holds anything else, there's no order or total, on screen or on paper, and the page says what to type.
- Unfold all stops at about 300 lines. The rest can be opened one at a time.
- A backup is refused if a recipe's id can't be part of an address, such as `..`.
- Undo goes back 100 steps. It forgets them at a reload, or when another tab makes a change.
- Every change costs the whole kitchen again. With 300 ingredients and 150 recipes, a change took about 0.2 seconds.

## Limits

- "Remove line" works in a form that another tab has outdated. It removes the line as it now is, even if that's been swapped for something else.
- "Portions" of anything but a dish are read as pieces, so `4 portions baguette` is four whole baguettes.
- A misspelled field in a backup may be ignored. With `"trim"` spelled `"trm"`, an ingredient is restored with no trim and no warning.
- An order that's a little too long for the first sheet, such as one of 16 ingredients on Letter paper, prints on the second, and leaves the first with only the heading.
- A large incomplete order can print over the labels of the slip beside it, as on A4.

## The code

In site/src, rules/ has the arithmetic and its proofs, book.stet has the saved state, damaged.stet finds a kitchen that couldn't be read, and views/ has the screens. The other files turn typing into values, and values into words.

The page uses Stet's look, icons, data table, tree view, combobox, tabs, menus, dialogs, toasts, shortcuts, uploads and undo. It leaves out extra/sortable, since a card's lines are rows of the tree, and stay in the order they were added. A swap's recipes are plain checkboxes and not a MultiSelect, so that one that's unticked stays in sight. The plates are plain SVG, as this copy of Stet has no charts.
