// The fields that describe a pair, and a runner's request.
import editing { Draft }
import ../../share/shoes { Kind, Model, Note, ShoeSize, Ticks, all_sizes, kind_text, size_text }
import ../../src/requests { Wish }
import ./layout { Field }

view SizeField(label: Str, edit size: Draft<ShoeSize>) {
  <div>
    <label>
      {label}
      <select value={edit @size} required>
        <option value="">"Choose…"</option>
        for choice in all_sizes { <option value="{choice}">{size_text(choice)}</option> }
      </select>
    </label>
  </div>
}

pub view SizeHint() {
  <small class="muted">"Sizes are US unisex. From a women's size, take off 1½."</small>
}

view KindField(edit kind: Draft<Kind?>) {
  <div>
    <label>
      "Kind"
      <select value={edit @kind}>
        <option value="">{kind_text(none)}</option>
        for choice in Kind.all { <option value={choice.name}>{choice.label}</option> }
      </select>
    </label>
  </div>
}

pub view ShoesFields(
  edit size: Draft<ShoeSize>,
  edit model: Draft<Model>,
  edit kind: Draft<Kind?>,
  edit note: Draft<Note>,
) {
  <div class="size-and-model">
    <SizeField label="Size" size={edit @size}/>
    <Field label="Make or model" value={edit @model} placeholder="Nike Zoom Rival" required/>
  </div>
  <KindField kind={edit @kind}/>
  <Field label="Note (optional)" value={edit @note} placeholder="Worn for one season"/>
}

view TicksField(edit ticks: Draft<Ticks>) {
  <fieldset>
    <legend>"Kinds you could use"</legend>
    <div class="ticks">
      for kind in Kind.all {
        <label><input type="checkbox" value={kind.name} checked={edit @ticks}/>{kind.label}</label>
      }
    </div>
    <small class="muted">"You're only offered a “Not sure” pair if you tick all four."</small>
  </fieldset>
}

pub view WishFields(edit wish: Draft<Wish>) {
  <SizeField label="Size you need" size={edit @wish.needs}/>
  <SizeHint/>
  <TicksField ticks={edit @wish.ticks}/>
  <label>
    <input type="checkbox" checked={edit @wish.outgrown}/>
    "I have a pair that I've outgrown"
  </label>
  if @wish.outgrown.is_on() {
    <ShoesFields
      size={edit @wish.outgrown.size}
      model={edit @wish.outgrown.model}
      kind={edit @wish.outgrown.kind}
      note={edit @wish.outgrown.note}
    />
  }
}
