// The fields that describe a pair, and a runner's request.
import editing { Draft }
import ../../share/shoes { Kind, Model, Note, ShoeSize, all_sizes, kind_text, size_text }
import ../../src/requests { Wish }
import ./layout { Field }

view SizeField(label: Str, edit size: Draft<ShoeSize>) {
  <div>
    <label>
      {label}
      <select value={edit @size} required>
        <option value="">"Choose…"</option>
        for choice in all_sizes { <option value="{choice}">{size_text(choice)}</option> }
      </select>
    </label>
  </div>
}

pub view SizeHint() {
  <small class="muted">"Sizes are US unisex. From a women's size, take off 1½."</small>
}

view KindField(edit kind: Draft<Kind?>) {
  <div>
    <label>
      "Kind"
      <select value={edit @kind}>
        <option value="">{kind_text(none)}</option>
        for choice in Kind.all { <option value={choice.name}>{choice.label}</option> }
      </select>
    </label>
  </div>
}

pub view ShoesFields(
  edit size: Draft<ShoeSize>,
  edit model: Draft<Model>,
  edit kind: Draft<Kind?>,
  edit note: Draft<Note>,
) {
  <div class="size-and-model">
    <SizeField label="Size" size={edit @size}/>
    <Field label="Make or model" value={edit @model} placeholder="Nike Zoom Rival" required/>
  </div>
  <KindField kind={edit @kind}/>
  <Field label="Note (optional)" value={edit @note} placeholder="Worn for one season"/>
}

pub view WishFields(edit wish: Draft<Wish>) {
  <SizeField label="Size you need" size={edit @wish.needs}/>
  <SizeHint/>
  <label>
    <input type="checkbox" checked={edit @wish.outgrown}/>
    "I have a pair that I've outgrown"
  </label>
  if @wish.outgrown.is_on() {
    <ShoesFields
      size={edit @wish.outgrown.size}
      model={edit @wish.outgrown.model}
      kind={edit @wish.outgrown.kind}
      note={edit @wish.outgrown.note}
    />
  }
}
