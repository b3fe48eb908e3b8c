// A class's ingredients and limits.
import extra/data_table
import ../../share/feed { Feed, Ingredient, Nutrient }
import ../../src/classes
import ./class_header { ClassHeader }
import ./feed_editor { FeedEditor }
import ./layout { Shell }

view FeedScreen(id: Text) at "/classes/{id}/feed" in Shell {
  live overview = await Server.classes.overview(id)

  <ClassHeader overview={@overview} section={:feed}/>
  if @overview.runs_class and @overview.stage is :setting_up {
    <FeedEditor class_id={id} saved={@overview.feed}/>
  } else {
    <FeedSheet feed={@overview.feed}/>
  }
}

view FeedSheet(feed: Feed) {
  live columns = [
    data_table.column("name", "Ingredient"),
    data_table.column("protein", "Protein %"),
    data_table.column("fiber", "Fiber %"),
    data_table.column("max_kg", "Most kg"),
    data_table.column("price", "List price, $/kg"),
  ]
  live table = data_table.table(feed.ingredients, it => "{it.id}", @columns)

  <dl class="stats">
    <div><dt>"Batch"</dt><dd>"100 kg"</dd></div>
    for nutrient in Nutrient.all {
      limit = feed.limit_on(nutrient)
      <div><dt>{nutrient.label}</dt><dd>"{limit.min}–{limit.max}%"</dd></div>
    }
  </dl>
  <data_table.Table table={@table} label="Ingredients"/>
}
