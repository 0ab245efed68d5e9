# Cost of a Plate

This page tells a cook what a dish costs, and what to charge for it. You enter ingredients as you buy them, by the case, bunch or bottle, and write recipes in spoons and grams. The page allows for peel and bone, follows your house sauces down to what you buy, and suggests a menu price that meets your target margin. It runs in your browser with no server, and saves your kitchen there.

## Start it

You need Stet, and Node 22.15 or later. Run this in the project's folder, and open http://127.0.0.1:8080.

    stet run --watch

## Cost and price a dish

The page opens on a sample bistro. These steps replace it with a kitchen of your own, and cost four portions of mash.

1. Press **Start your own kitchen**, and then **Replace**.
2. Press **New dish**. Name it `Mash`, give it `4` portions, and press **Save**. Its card opens.
3. In **Add a line**, type `2 lb Potatoes` and press Enter. Potatoes are new, so a form asks how you buy them. Say that one **sack** holds `50` **lb** and costs `32`, and that `20`% is thrown away. Press **Save**. The line costs **$1.60**, since 2 lb of peeled potatoes take 2½ lb from the sack.
4. Add `4 tbsp Butter` in the same way. One **box** holds `1` **lb** and costs `4.40`. This line costs **$?**, because you buy butter by weight, and the page never guesses what a spoonful weighs.
5. Press **Weigh a cup**, say that 1 cup weighs `227` **g**, and press **Save**. The butter now costs **$0.55**, the whole recipe **$2.15**, and a portion **$0.54**.
6. The target margin starts at 70%, so the slip beside the card suggests **$2.00**. Press **Use this price**. The margin is **73.1%**, and the dish is **On target**.
7. When potatoes go up, open the **Pantry**, type `48` as their price, and press Enter. The page shows that a portion of Mash has gone from **$0.54** to **$0.74**, and that it's now **Under target**.

A sauce is written just as a dish is, and can then be a line in any other recipe. The top bar has Undo and Redo, and a menu to download a backup, restore one, start an empty kitchen or load the sample bistro.

The sample has more to try:

- Open **Steak frites** and press **Unfold all**, to follow the bordelaise down to a case of veal bones. **Raw purchases** turns the card into an order for any number of portions, and **Print** puts it on paper.
- On any card, type `4 sprigs thyme`, and take the offer to make a sprig one of Thyme's own measures.
- Open **Red wine** in the Pantry, press **Use something else**, and cook with White wine.

## What is proved, and what is only tested

The arithmetic is proved, and so is what a change does to your recipes: Stet's compiler has checked those rules for every possible kitchen. The page around them is only tested, which means that it has been tried on examples.

### Proved

These rules are about exact figures, before they're rounded to be shown, and about work that finishes without a panic. The files that hold their claims are in site/src/rules, apart from app.stet, unfolding.stet and words.stet in site/src.

**Recipes** (kitchen.stet)

- **A recipe never contains itself,** through any chain of others. It never uses something that has been deleted, or counts a measure that its item doesn't have. That holds for a kitchen from a file too.
- **A recipe is refused just when it would break that rule,** when two of its lines share an id, or when a sauce's changed measure would leave a line with too many digits. The reason given is true. A kitchen that passed these checks always passes them again.
- **A deletion is refused just when a recipe uses the item.**
- **The recipes that an item "ends up in" are just those that have it at some depth.** Changing that item alone moves no other recipe's cost (also promises.stet).

**Costs** (costing.stet, meaning.stet, promises.stet)

- **A changed price reaches every dish.** Each recipe costs exactly what you'd get by working down to today's prices, with trim and conversions. If a price rises or falls, so does the cost of every complete recipe that has that ingredient at any depth, though perhaps by less than a cent.
- **Each line costs its share of a pack or a batch, and the lines add up to the total.** A cost per pound, cup or other unit is that unit's share too (summary.stet).
- **Volume is converted to weight, or back, only by that item's own stated conversion.** Without one, the recipe and every recipe above it are incomplete (items.stet, units.stet).
- **A cost is incomplete just when a conversion, a price or a recipe's lines are missing somewhere in it.** It's then written with a `+` or as `$?`. The reasons listed are all real, and none is left out (words.stet, tracing.stet).
- **A count of a measure costs exactly what the amount that it holds would cost, in every recipe above it,** and is incomplete just when that would be. An as-bought weight or volume holds what's left after trimming (counting.stet).

**Unfolding and ordering** (unfolding.stet, promises.stet, tracing.stet, ordering.stet)

- **An unfolded sauce has a row for each of its lines, scaled to as much as is used,** at any depth. Their costs add up to the sauce's own row. Under a line that can't be converted, no row has an amount or a known cost.
- **The amount at the start of each step of the working is right.**
- **The raw purchases are just the ingredients in the recipe, with every use of each added together.** What's used comes to exactly the card's total for that many batches. An amount is incomplete just when some line on the way to it can't be converted.
- **An order is rounded up to the next whole pack and no further,** up to 9 × 10¹⁸ packs. The untrimmed amount and the cost beside it are for what's used, and not for the whole packs.

**Menu prices** (pricing.stet, summary.stet)

- **The suggested price is the lowest that meets the target margin and is rounded as you asked.** It's never below the portion's cost. An incomplete dish gets no price or margin.
- **A complete dish is "On target" just when its menu price meets the target,** "Under target" just when it misses, and "No menu price" just when there's none.
- **The margin is what's left of the menu price after one portion,** rounded down to a tenth of a percent. It never contradicts the badge.
- **A complete dish always has a suggested price,** and a margin if its menu price is above $0, so long as a portion costs at most a trillion dollars.

**Packs and measures** (kitchen.stet, repacking.stet, holding.stet)

- **Another pack or pack size never changes how much goes into a recipe, unless you keep the counts.** Nor does renaming, resizing, switching or removing a measure. A new trim or batch size isn't covered, as [Limits](#limits) explains.
- **The lines to ask about are just those that count a resized pack, or a resized or switched measure.** Keeping the counts affects no others.
- **Lines are rewritten just when [the table below](#changing-a-pack-or-a-measure) says,** in the unit of the old size. Saving an item changes nothing else in any other item.
- **An ingredient is refused just when a rewritten line would have too many digits.** A save that's refused changes nothing.
- **Another kind of pack changes no recipe's cost,** or whether it's complete, if the price by weight, volume or piece is the same, and so are the trim, conversions and measures (same_rate.stet).

**Swaps** (kitchen.stet, swapping.stet, holding.stet)

- **A swap changes what a line is for, and never how much goes in.** Each line has the same trimmed weight, the same volume or the same number of pieces as before. One in a usual unit stays as written, and a count is put in the unit of its old size.
- **A swap changes all the old item's lines in the ticked recipes and nothing else, or it changes nothing.** Each line keeps its place.
- **A swap is refused just when a ticked recipe would end up inside itself, or would have a line with too many digits.** It names such a recipe.
- **The recipes that a swap reached are just the ticked ones and all that they end up in.**

**Replacing the kitchen** (app.stet)

- **Restoring a backup, loading the sample or starting empty happens only after you've said yes.** The proof is about `book.replace_all`, which all three use, and rests on Stet's experimental model of a page. It doesn't rule out other ways to lose a kitchen. Undo and Redo don't ask, and nor does the page when the saved kitchen can't be read.

### Checked as the page runs

- Stet's greatest common divisor isn't proved, so on every call its answer is checked to divide both parts of a fraction.
- Nothing is proved never to panic. A lookup of an item or a measure that isn't in the kitchen panics, and doesn't give a wrong figure.

### Only tested

Everything else is only tested, including any rule below that isn't listed above. The proofs lean on the first four of these.

- **The page around the rules:** that it reads what you type, passes on your picks, ticks and answers, and shows the results and the reasons in the right words. It has to give the rules today's kitchen with its own costs, and the portions to cook as a number of batches. It also refuses some saves of its own accord, as for a name that's taken, and works out "Food cost" as 100% less the margin.
- **Which amounts have too many digits,** which is compared with a model in whole numbers, and that a rewritten line can be saved again unchanged. Only a swap is proved to blame the right recipe.
- **What the proofs share with the code:** the sizes of the units, the steps that prices round to, and which unit suits a figure.
- **Saving and backups:** writing a kitchen out as text, and reading it back.
- **Add a line:** finding the item or the measure that a word means, and that a number is never saved with a weight, volume, pack, batch or measure that you didn't name.
- **Figures and rows:** rounding, fractions' lowest terms, the sizes and prices that a step of the working quotes, and which rows Unfold all opens. Tests also check that no two rows are mistaken for each other, and that an order is for the number that stands above it.
- **Two tabs,** which are compared with a model, and **printing,** which is tested by its styles and not on paper.

## The other rules

### Costs and prices

- A weight or a volume in a recipe is taken after trimming, so 80 g of onion with 20% trim costs 100 g. Pieces and packs are counted as they come, so 2 onions cost 2 onions.
- A piece, like a spoonful, has a weight only if you state one. A sauce needs its own conversions.
- One dish can go into another by the portion or the batch.
- `$2.64+` means that only that much of a cost is known, and `$?` that less than a cent is. A price of $0 is a price, and a blank one isn't.
- A margin of 70% is a food cost of 30%.

### Cloves, sprigs and ladles

An ingredient or a sauce can have any number of **measures** of its own, which you state in its form. A dish has none. They go into backups and a duplicated sauce.

- Each has a one-word name, a one-word plural (the name and "s", unless you give one), and a size in one of the usual units. An ingredient's is "trimmed", unless you mark it "as bought".
- Whatever its capitals, a name or plural can't be a word that Add a line reads as a unit or a batch, that item's own pack, or another of its measures. Other packs' names are fine.
- A count costs what that many times the size would cost as a line, but an as-bought measure has no trim added. One sized in pieces loses nothing either way. A measure is never a conversion.
- A line reads "6 cloves", and its working starts with what that comes to.

### Adding a line

Type a line as you'd jot it down, such as `1 1/2 tbsp butter` or `1/2 bottle red wine`. Whenever the page has to ask how much, as for `2 shallots` by the bag, the amount starts blank.

**Names**

- A name that's typed whole is offered first, and then one that's what you typed with "s" or "es" added. So `1 egg` is Eggs, and not Eggplant. A swap's list has the same order.
- A name that's typed whole keeps a number or a unit at its start. So `1 pound cake` is one Pound cake, unless you also have a Cake.
- A new name can become an ingredient or a sauce on the spot. If you save it under any name but the one that was offered, capitals apart, the page asks how much.

**Measures**

- `6 cloves garlic`, `6 cloves of garlic` and `6 garlic cloves` are added at once, if Garlic has that measure. An item's name that's typed whole wins, and so does a line that would be added at once without measures.
- A line with a unit after its amount never counts a measure, so `5 g cloves` isn't Garlic. The exception is a unit's word that begins a name that's typed whole, as in `2 pound cake slices`.
- An amount, an unknown word and the whole name of an ingredient or sauce, as in `4 sprigs thyme`, also offer to make the word a measure. The word may come last too, and can't be a unit or any pack's name. The offer is the last in the list, so Enter doesn't take it.
- That form opens with the word as the measure's name, less a final "s" if the amount is above one, and a blank size. Saving adds the line if the word is then one of the item's measures, and otherwise asks how much.

### Raw purchases

- "Batches to make" takes any amount that a line does, and "Portions to cook" a whole number. A blank means one batch. While the field holds anything else, there's no order or total, on screen or on paper, and the page says what to type.
- An order keeps the usual units, even for an item that has measures.

### Changing a pack or a measure

A line such as "1 bottle" or "6 cloves" would mean another amount if the bottle or the clove changed. So the page may **rewrite** it as what it held, in the unit of the old size, and "1 bottle" becomes "750 ml".

| What you save | What happens to the lines that count it |
|-|-|
| Another kind of pack, which holds a different amount | They're rewritten. |
| Another kind of pack, which holds just as much, in any unit or by a conversion that you've stated | They keep their count under the new name. But they're rewritten if the old pack was sized by weight or volume and the same save changes the trim, since an ounce of picked leaves puts more in a recipe than an ounce on the stalk. |
| The same kind of pack, in another size | The page asks, since it can't tell a corrected mistake from a bigger bottle. |
| The same kind of pack and the same size, in any unit or by a stated conversion | They stay, whatever happens to the price, trim or conversions. To compare 750 g with 750 ml, the page uses the conversion that you're saving, or the old one if you've just removed it. |
| A measure's new name or plural | Only their wording changes. |
| A measure's same size, in another unit of the same kind | They stay. |
| A measure's new size, or a switch between trimmed and as bought | The page asks. A size of another kind is new, even if a conversion makes it equal. |
| A measure's removal | They're rewritten. |
| A new batch size, or another number of portions | They stay, and the page never asks. |

**When a line is rewritten**

- For a pack or an as-bought measure, a weight or a volume is what was left after the old trim. So half of a 1 oz bunch with 35% trim becomes 0.325 oz. Pieces lose nothing.
- From then on it's an ordinary line. If it needs a conversion that isn't stated, the cost is incomplete.
- A notice names the recipes that were rewritten.
- If an amount has too many digits to be kept exactly, the change is refused with the reason.

**When the page asks**

- It asks only if some line counts the pack or the measure, and lists each such line with what it held after trimming. A save asks once at most, about packs and measures together, and the answer covers just the lines that it lists.
- **Keep the amounts** rewrites them all. **Keep the counts** leaves "1 bottle" as "1 bottle", of the new size.
- Nothing is saved until you choose, and a second Enter or a double click on Save chooses neither. After a refusal the question stays open. Its Back button and Escape return to the form as you left it.

If a change to an ingredient, or to a sauce's measure, moves a cost, the recipes that use the item are shown before and after. That's in the Pantry for an ingredient, and above the card for a sauce.

### Using something else

The form of an ingredient or a sauce that's in use has **Use something else**. It's disabled while the form has unsaved changes, which include a measure that Add a line has just offered. Pick another ingredient or sauce, by typing its name or from the list, untick any recipe that should keep the old one, and press **Swap**. Cancel and Escape go back to the form, though if the list is open, Escape closes that first.

- A count of packs, batches or one of the old item's own measures is rewritten as what it held, as above. That's so even if the new item has the same pack, or a measure of the same name.
- A swapped line is costed by the new item's own price, trim and conversions, so it may be incomplete. If the recipe already has the new item, both lines stay.
- The old item stays in the kitchen.
- The recipes that the swap reached are shown before and after, even if no cost moved. That's in the Pantry, and above any card.
- A ticked recipe would end up inside itself if it's the sauce that you picked, or is in that sauce. If a swap is refused, your pick and ticks stay.

### Forms and Undo

- An item's form, and the swap's, keep their buttons in view while the rest scrolls.
- Back, a link or a reload asks first if a price or a form has something unsaved. Cancel and Escape don't ask, and nor does text that's left in Add a line.
- A save is one step to undo, together with any lines that it rewrote, whichever answer you gave. So is a swap. If you make a new item or measure from Add a line, the form and the line are a step each.

### Saving and backups

- If the browser can't save a change, every screen says so until it can.
- A backup is refused if a measure has a name that its form would refuse, or if a recipe's id can't be part of an address, such as `..`.
- If the saved kitchen can't be read, the page shows the sample, with a warning that offers the damaged text as cost-of-a-plate-damaged.json, exactly as it was saved. The menu offers it too, for as long as the browser holds it. Once it's repaired, restore it as you would a backup.

### Two tabs

Undo and Redo never erase what another tab has saved, even after a save has failed. A tab forgets its steps when another tab makes a change.

**A save is refused** if another tab has changed what it rests on. Open the form again.

- The form for a line or an item is refused if another tab has since edited or removed it, or has swapped that line.
- While you're writing a line or duplicating a recipe, a count is refused if another tab has changed its pack or that pack's size, or has resized, switched or removed its measure.
- A swap is refused if another tab has edited the old item since its form was opened, or has removed the new one. It's also refused if another tab has deleted a ticked recipe unseen, or taken the old item out of it, and the notice then names that recipe.

**A line that another tab slips in** keeps its amount if the question about a new size didn't list it. If it's in a recipe that's ticked for a swap, it's swapped with the rest.

**A tab is out of date** if another saves while it has changes that couldn't be saved, and it warns you until you reload it. It goes on showing its own kitchen, and its backup has the unsaved changes. You can still make changes there, and undo those, but none is saved.

## Limits

**Costs**

- Money is in dollars, and spoons, cups, pints and gallons are the US ones. "oz" is a weight. Labor and tax aren't counted.
- Each figure is rounded by itself, so lines as shown may not add up to the total's last cent.
- A new trim or batch size leaves ½ bunch, 2 as-bought heads and ¼ batch as they're written, though they then put in more or less.

**Lines**

- A line holds only what you could type, which is a decimal or a fraction with up to six digits in each part.
- A line takes only one amount. In `1 lb 4 oz lardons`, the "4 oz" is read as part of the name, so type `20 oz lardons`.
- Only plurals in "s" and "es" are known, so `berry` doesn't find Berries.
- "Portions" of anything but a dish are read as pieces, so `4 portions baguette` is four whole baguettes.
- A pack's word after the amount may be read as the start of a name. If Baguette has a slice, `2 bag slices` counts two slices of it.

**Undo, backups and tabs**

- Undo goes back 100 steps, and forgets them at a reload.
- A misspelled field in a backup may be ignored. With `"trim"` spelled `"trm"`, an ingredient is restored with no trim and no warning.
- If the saved kitchen has been damaged more than once, only the latest text is offered.
- A browser has no lock on its storage, so if two tabs save within a few milliseconds, one save may be lost.
- An out-of-date tab's kitchen is never merged with the saved one, so restoring its backup replaces what the other tab saved.
- "Remove line" works in a form that another tab has outdated. It removes the line as it now is, even if that's been swapped for something else.

**Size, printing and browsers**

- Unfold all stops at about 300 lines. The rest can be opened one at a time.
- Every change costs the whole kitchen again. With 300 ingredients and 150 recipes, a change took about 0.2 seconds.
- An order that's a little too long for the first sheet, such as one of 16 ingredients on Letter paper, prints on the second, and leaves the first with only the heading.
- A large incomplete order can print over the labels of the slip beside it, as on A4.
- Stet's pages are experimental, and this one has been tried only in Chromium.

## The code

    stet prove      # proves the claims
    stet test       # runs the tests, some of which need Chromium
    stet release    # writes the site to site/dist

A host has to answer unknown paths, such as /pantry, with index.html.

The code is in site/src, and each file's tests are beside it.

| Where | What it has |
|-|-|
| rules/ | The kitchen, the arithmetic and their proofs. The files with "meaning" in their names say what the code has to do, and are kept apart from it so that one slip can't change both. |
| book.stet | Every way to change the kitchen. It uses saving.stet and damaged.stet for the browser's storage, history.stet for Undo, conflicts.stet for the checks against other tabs, and notices.stet to say what happened. |
| readings.stet, jotting.stet, names.stet | The ways to read a typed line, the choice among them, and the search by name. |
| drafts.stet, batches.stet | Reading an item's form, and how much is to be cooked. |
| unfolding.stet, words.stet | A card's rows, and how figures are written. |
| views/ | The screens. |
| steps.tests, other_tab.tests, views/measuring.tests, rules/examples.tests | What the tests share. |

The page uses Stet's look, icons, data table, tree view, combobox, tabs, menus, dialogs, toasts, shortcuts, uploads and undo. It leaves out extra/sortable, since a card's lines are rows of the tree, and stay in the order they were added. A swap's recipes are plain checkboxes and not a MultiSelect, so that one that's unticked stays in sight. The plates are plain SVG, as this copy of Stet has no charts.
