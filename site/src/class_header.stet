// The top of each of a class's screens, with the links between them.
import ../../src/classes { Overview }

pub type Section = round | standings | feed

pub view ClassHeader(overview: Overview, section: Section) {
  <title>{overview.title}</title>
  <header>
    <hgroup>
      <h1>{overview.title}</h1>
      <p>"{overview.feed.name} · led by {overview.senior}"</p>
    </hgroup>
  </header>
  <nav class="sections" aria-label="This class">
    <a href="/classes/{overview.id}" aria-current={if section is :round { "page" }}>
      "This round"
    </a>
    <a href="/classes/{overview.id}/standings" aria-current={if section is :standings { "page" }}>
      "Standings"
    </a>
    <a href="/classes/{overview.id}/feed" aria-current={if section is :feed { "page" }}>
      "Feed"
    </a>
  </nav>
}
