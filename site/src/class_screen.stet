// A class's first screen, which has whatever there is to do now.
import ../../src/classes
import ../../src/roster
import ./class_header { ClassHeader }
import ./layout { Shell }
import ./roster_panel { RosterPanel }

view ClassScreen(id: Text) at "/classes/{id}" in Shell {
  live overview = await Server.classes.overview(id)

  <ClassHeader overview={@overview} section={:round}/>
  if @overview.runs_class { <Trainees class_id={id}/> }
}

view Trainees(class_id: Text) {
  live loaded = Server.roster.get(class_id)

  if @loaded is some(roster) { <RosterPanel class_id={class_id} roster={roster}/> }
}
