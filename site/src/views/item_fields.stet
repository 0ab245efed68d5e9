// The fields of the form in item_form.stet.
import icons { Icon }
import ../book
import ../drafts { Field, ItemDraft, UnitAmountDraft, Mistake, OwnMeasureDraft }
import ../rules/items { Id, Item, Pack }
import ../rules/units { Kind, Unit }

pub view ItemFields(
  item: Item,
  edit draft: ItemDraft,
  focus: Field,
  new_measure: Id?,
  edit mistake: Mistake?,
) {
  <label>
    "Name" <input id="name" autocomplete="off" autofocus={focus == :name} value={edit @draft.name}/>
  </label>
  if item is :ingredient(_) {
    <Purchase draft={edit @draft} focus={focus}/>
    <Conversions draft={edit @draft} focus={focus}/>
  } else if item.is_sauce() {
    <div class="sentence">
      <span>"One batch makes"</span>
      <UnitAmountField id="whole" label="Batch size" draft={edit @draft.whole}/>
    </div>
    <small class="muted">"Measure it when it's finished, after any reducing or straining."</small>
    <Conversions draft={edit @draft} focus={focus}/>
  } else {
    <label>
      "Portions"
      <input id="portions" aria-label="Portions" inputmode="numeric" value={edit @draft.portions}/>
      <small>"How many plates the recipe fills, as it's written."</small>
    </label>
  }
  <Objection mistake={@mistake} row={none}/>
  if not item.is_dish() {
    <Measures
      is_bought={item is :ingredient(_)}
      focused={new_measure}
      draft={edit @draft}
      mistake={edit @mistake}
    />
  }
}

// Measures can make the form long, so a mistake is shown near its field and not at the end.
view Objection(mistake: Mistake?, row: Int?) {
  if mistake is some(found) and found.row == row {
    <p class="alert danger" role="alert">{found.message}</p>
  }
}

view Purchase(edit draft: ItemDraft, focus: Field) {
  <fieldset>
    <legend>"As you buy it"</legend>
    <div class="sentence">
      <span>"One"</span>
      <select aria-label="Pack" value={edit @draft.pack}>
        for pack in Pack.all { <option value={pack.name}>{pack.name}</option> }
      </select>
      <span>"holds"</span>
      <UnitAmountField id="whole" label="Pack size" draft={edit @draft.whole}/>
    </div>
    <div class="sentence">
      <span>"The whole {@draft.pack.name} costs"</span>
      <span class="input">
        <span>"$"</span>
        <input
          id="price"
          aria-label="Pack price"
          inputmode="decimal"
          autofocus={focus == :price}
          value={edit @draft.price}
        />
      </span>
    </div>
  </fieldset>
  <fieldset>
    <legend>"Peel, bone and stalk"</legend>
    <div class="sentence">
      <span class="input">
        <input aria-label="Percent trimmed" inputmode="numeric" value={edit @draft.trim}/>
        <span>"%"</span>
      </span>
      <span>"is thrown away"</span>
    </div>
    <small class="muted">
      "This is added to whatever a recipe weighs or spoons, but not to whole pieces."
    </small>
  </fieldset>
}

view Conversions(edit draft: ItemDraft, focus: Field) {
  <fieldset>
    <legend>"Conversions, if you need them"</legend>
    <div class="sentence">
      <UnitAmountField id="volume" label="Volume" kind={:volume} draft={edit @draft.volume}/>
      <span>"weighs"</span>
      <UnitAmountField
        id="weight"
        label="Weight of that volume"
        kind={:weight}
        autofocus={focus == :weight}
        draft={edit @draft.weight}
      />
    </div>
    <div class="sentence">
      <span>"One whole piece weighs"</span>
      <UnitAmountField
        id="piece_weight"
        label="Weight of one piece"
        kind={:weight}
        autofocus={focus == :piece_weight}
        draft={edit @draft.piece_weight}
      />
    </div>
    <small class="muted">
      "Leave a weight blank if you don't know it. It will never be guessed."
    </small>
  </fieldset>
}

view Measures(is_bought: Bool, focused: Id?, edit draft: ItemDraft, edit mistake: Mistake?) {
  fn add() {
    @draft.add_measure(book.new_id(), "")
    Window.focus("name-{@draft.measures.size - 1}")
  }

  fn remove(row: Int) {
    _ = @draft.measures.remove(row)
    @mistake = none
    Window.focus("add-measure")
  }

  <fieldset>
    <legend>"Its own measures, such as a {if is_bought { "clove" } else { "ladle" }}"</legend>
    if is_bought and not @draft.measures.is_empty() {
      <small class="muted">"Each is trimmed, unless you mark it as bought."</small>
    }
    for row, own in @draft.measures {
      <MeasureRow
        row={row}
        is_bought={is_bought}
        autofocus={own.id == focused}
        own={edit @draft.measures[row]}
        on.remove={remove(row)}
      />
      <Objection mistake={@mistake} row={row}/>
    }
    <div>
      <button id="add-measure" type="button" class="small" on.click={add()}>
        <Icon name={icons.plus}/>"Add a measure"
      </button>
    </div>
  </fieldset>
}

view MeasureRow(row: Int, is_bought: Bool, autofocus: Bool, edit own: OwnMeasureDraft, on.remove) {
  which = "measure {row + 1}"

  <div class="own-measure">
    <div class="sentence">
      <span>"One"</span>
      <input
        id="name-{row}"
        class="word"
        aria-label="Name of {which}"
        autocomplete="off"
        autocapitalize="off"
        value={edit @own.name}
      />
      <span>"holds"</span>
      <UnitAmountField
        id="size-{row}"
        label="Size of {which}"
        autofocus={autofocus}
        draft={edit @own.size}
      />
    </div>
    <div class="sentence">
      <span>"Plural"</span>
      <input
        id="plural-{row}"
        class="word"
        aria-label="Plural of {which}"
        autocomplete="off"
        autocapitalize="off"
        placeholder={if not @own.name.is_blank() { "{@own.name.trim()}s" }}
        value={edit @own.plural}
      />
      if is_bought {
        <label>
          <input type="checkbox" aria-label="As bought: {which}" checked={edit @own.is_as_bought}/>
          "as bought"
        </label>
      }
      <button
        type="button"
        class="ghost icon small end"
        aria-label="Remove {which}"
        on.click={on.remove()}
      >
        <Icon name={icons.trash_2}/>
      </button>
    </div>
  </div>
}

view UnitAmountField(label: Str, kind: Kind? = none, edit draft: UnitAmountDraft, ...input) {
  <span class="unit-amount">
    <input aria-label={label} autocomplete="off" value={edit @draft.amount} .../>
    <select aria-label="{label}: unit" value={edit @draft.unit}>
      for unit in Unit.all if kind is none or unit.kind == kind {
        <option value={unit.name}>{unit.label}</option>
      }
    </select>
  </span>
}
