import ./easel { Easel }
import ./gallery { Gallery }
import ./moving
import ./refusal { RefusalDialog }
import ./saved { Saved }
import ./studio
import ./thread { Thread }
import ./visit
import ./wall
import ./wall_room { WallRoom }
import ./welcome { Welcome }

// No edit changes a thread's allowance, and these stop any code from making one with more ink.
claim never uses Thread.new
claim never uses Thread.of except [Saved.thread]

view Page() {
  var has_started = studio.has_saved_work

  if not @has_started {
    <Welcome on.start={@has_started = true}/>
  } else if wall.is_open {
    <WallRoom/>
  } else if visit.exhibit is some(exhibit) {
    <Gallery exhibit={exhibit}/>
  } else {
    <Easel/>
  }
  if moving.was_refused { <RefusalDialog/> }
}
