// The form in which a senior lists a feed's ingredients and sets its limits.
import drafts
import editing { Draft }
import icons { Icon }
import router
import widgets/toasts
import ../../share/feed { max_ingredients, Feed, Ingredient, Limit }
import ../../src/classes
import ./layout { Field }

pub view FeedEditor(class_id: Text, saved: Feed) {
  var draft = Draft.of(saved)

  <form
    edits={edit @draft}
    key={class_id}
    on.submit={
      await Server.classes.set_feed(class_id, form)
      toasts.show("The feed is saved.", kind: :success)
      router.push("/classes/{class_id}")
    }
  >
    <drafts.Autosave name="feed"/>
    <div class="card stack">
      <hgroup>
        <h2>"Limits"</h2>
        <p>"Every batch has to fall within these. They're fixed once round 1 opens."</p>
      </hgroup>
      <div class="limits">
        <Field label="Name of the feed" value={edit @draft.name} required/>
        <LimitFields nutrient="Protein" limit={edit @draft.protein}/>
        <LimitFields nutrient="Fiber" limit={edit @draft.fiber}/>
      </div>
    </div>
    <div class="card stack">
      <h2>"Ingredients"</h2>
      <div class="ingredients">
        for i, _ingredient in @draft.ingredients {
          <IngredientFields
            number={i + 1}
            ingredient={edit @draft.ingredients[i]}
            on.remove={_ = @draft.ingredients.remove(i)}
          />
        }
      </div>
      <div>
        <button
          type="button"
          disabled={@draft.ingredients.size >= max_ingredients}
          on.click={@draft.ingredients.add().id.set(Random.below(1 << 50))}
        >
          <Icon name={icons.plus}/>
          "Add an ingredient"
        </button>
      </div>
    </div>
    <footer><button class="primary">"Save feed"</button></footer>
  </form>
}

view LimitFields(nutrient: Str, edit limit: Draft<Limit>) {
  <Field label="{nutrient}, least %" inputmode="decimal" value={edit @limit.min} required/>
  <Field label="{nutrient}, most %" inputmode="decimal" value={edit @limit.max} required/>
}

view IngredientFields(number: Int, edit ingredient: Draft<Ingredient>, on.remove) {
  <div class="ingredient" role="group" aria-label="Ingredient {number}">
    <Cell label="Name" number={number} value={edit @ingredient.name}/>
    <Cell label="Protein %" number={number} inputmode="decimal" value={edit @ingredient.protein}/>
    <Cell label="Fiber %" number={number} inputmode="decimal" value={edit @ingredient.fiber}/>
    <Cell label="Price, $/kg" number={number} inputmode="decimal" value={edit @ingredient.price}/>
    <Cell label="Most kg" number={number} inputmode="numeric" value={edit @ingredient.max_kg}/>
    <button
      type="button"
      class="ghost icon"
      aria-label="Remove ingredient {number}"
      on.click={on.remove()}
    >
      <Icon name={icons.trash_2}/>
    </button>
  </div>
}

// On a wide screen only the first row shows its captions, so each field names itself in full.
view Cell(label: Str, number: Int, ...input) {
  <div class="cell">
    <span class="caption" aria-hidden="true">{label}</span>
    <input aria-label="{label} of ingredient {number}" required .../>
  </div>
}
