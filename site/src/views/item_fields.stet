// The fields of the form in item_form.stet.
import ../drafts { Field, ItemDraft, MeasureDraft }
import ../rules/items { Item, Pack }
import ../rules/units { Kind, Unit }

pub view ItemFields(item: Item, edit draft: ItemDraft, focus: Field) {
  <label>
    "Name" <input id="name" autocomplete="off" autofocus={focus == :name} value={edit @draft.name}/>
  </label>
  if item is :ingredient(_) {
    <Purchase draft={edit @draft} focus={focus}/>
    <Conversions draft={edit @draft} focus={focus}/>
  } else if item.dish() is none {
    <div class="sentence">
      <span>"One batch makes"</span>
      <MeasureField id="whole" label="Batch size" measure={edit @draft.whole}/>
    </div>
    <small class="muted">"Measure it when it's finished, after any reducing or straining."</small>
    <Conversions draft={edit @draft} focus={focus}/>
  } else {
    <label>
      "Portions"
      <input id="portions" aria-label="Portions" inputmode="numeric" value={edit @draft.portions}/>
      <small>"How many plates the recipe fills, as it's written."</small>
    </label>
  }
}

view Purchase(edit draft: ItemDraft, focus: Field) {
  <fieldset>
    <legend>"As you buy it"</legend>
    <div class="sentence">
      <span>"One"</span>
      <select aria-label="Pack" value={edit @draft.pack}>
        for pack in Pack.all { <option value={pack.name}>{pack.name}</option> }
      </select>
      <span>"holds"</span>
      <MeasureField id="whole" label="Pack size" measure={edit @draft.whole}/>
    </div>
    <div class="sentence">
      <span>"The whole {@draft.pack.name} costs"</span>
      <span class="input">
        <span>"$"</span>
        <input
          id="price"
          aria-label="Pack price"
          inputmode="decimal"
          autofocus={focus == :price}
          value={edit @draft.price}
        />
      </span>
    </div>
  </fieldset>
  <fieldset>
    <legend>"Peel, bone and stalk"</legend>
    <div class="sentence">
      <span class="input">
        <input aria-label="Percent trimmed" inputmode="numeric" value={edit @draft.trim}/>
        <span>"%"</span>
      </span>
      <span>"is thrown away"</span>
    </div>
    <small class="muted">
      "This is added to whatever a recipe weighs or spoons, but not to whole pieces."
    </small>
  </fieldset>
}

view Conversions(edit draft: ItemDraft, focus: Field) {
  <fieldset>
    <legend>"Conversions, if you need them"</legend>
    <div class="sentence">
      <MeasureField id="volume" label="Volume" kind={:volume} measure={edit @draft.volume}/>
      <span>"weighs"</span>
      <MeasureField
        id="weight"
        label="Weight of that volume"
        kind={:weight}
        autofocus={focus == :weight}
        measure={edit @draft.weight}
      />
    </div>
    <div class="sentence">
      <span>"One whole piece weighs"</span>
      <MeasureField
        id="piece_weight"
        label="Weight of one piece"
        kind={:weight}
        autofocus={focus == :piece_weight}
        measure={edit @draft.piece_weight}
      />
    </div>
    <small class="muted">
      "Leave a weight blank if you don't know it. It will never be guessed."
    </small>
  </fieldset>
}

view MeasureField(label: Str, kind: Kind? = none, edit measure: MeasureDraft, ...input) {
  <span class="measure">
    <input aria-label={label} autocomplete="off" value={edit @measure.amount} .../>
    <select aria-label="{label}: unit" value={edit @measure.unit}>
      for unit in Unit.all if kind is none or unit.kind == kind {
        <option value={unit.name}>{unit.label}</option>
      }
    </select>
  </span>
}
