// A class's first screen, which has whatever there is to do now.
import ../../src/classes
import ../../src/rounds
import ./class_header { ClassHeader }
import ./desk { Desk }
import ./layout { Shell }

view ClassScreen(id: Text) at "/classes/{id}" in Shell {
  live overview = await Server.classes.overview(id)
  live all_rounds = await Server.rounds.list(id)

  <ClassHeader overview={@overview} section={:round}/>
  if @overview.runs_class { <Desk overview={@overview} rounds={@all_rounds}/> }
}
