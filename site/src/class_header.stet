// The top of each of a class's screens, with the links between them.
import ../../src/classes { Overview }
import ./class_actions { ClassActions }

pub type Section = round | standings | debriefs | feed

pub view ClassHeader(overview: Overview, section: Section) {
  live id = overview.id

  <title>{overview.title}</title>
  <header>
    <hgroup>
      <h1>{overview.title}</h1>
      <p>"{overview.feed.name} · led by {overview.senior}"</p>
    </hgroup>
    if overview.runs_class { <ClassActions overview={overview}/> }
  </header>
  <nav class="sections" aria-label="This class">
    <SectionLink label="This round" to="/classes/{@id}" is_current={section is :round}/>
    <SectionLink
      label="Standings"
      to="/classes/{@id}/standings"
      is_current={section is :standings}
    />
    if overview.closed_rounds > 0 {
      <SectionLink
        label="Past rounds"
        to="/classes/{@id}/rounds/{overview.closed_rounds}"
        is_current={section is :debriefs}
      />
    }
    <SectionLink label="Feed" to="/classes/{@id}/feed" is_current={section is :feed}/>
  </nav>
}

view SectionLink(label: Str, to: Href, is_current: Bool) {
  <a href={to} aria-current={if is_current { "page" }}>
    {label}
  </a>
}
