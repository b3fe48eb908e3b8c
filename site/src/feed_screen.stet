// A class's ingredients and limits.
import ../../src/classes
import ./class_header { ClassHeader }
import ./feed_editor { FeedEditor }
import ./layout { Shell }

view FeedScreen(id: Text) at "/classes/{id}/feed" in Shell {
  live overview = await Server.classes.overview(id)

  <ClassHeader overview={@overview}/>
  <FeedEditor class_id={id} saved={@overview.feed}/>
}
