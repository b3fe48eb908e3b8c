// The top of each of a class's screens.
import ../../src/classes { Overview }

pub view ClassHeader(overview: Overview) {
  <title>{overview.title}</title>
  <header>
    <hgroup>
      <h1>{overview.title}</h1>
      <p>"{overview.feed.name} · led by {overview.senior}"</p>
    </hgroup>
  </header>
}
