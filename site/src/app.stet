import widgets/dialog
import ./easel { Easel }
import ./gallery { VisitGallery }
import ./hung_gallery { HungGallery }
import ./rack
import ./refusal { RefusalDialog }
import ./saved { Saved }
import ./studio
import ./thread { Thread }
import ./visit
import ./wall
import ./wall_room { WallRoom }
import ./welcome { Welcome }

// No edit changes a thread's allowance, and these stop any code from making one with more ink.
claim never uses Thread.new
claim never uses Thread.of except [Saved.thread]

// No portrait is taken down without a yes.
claim before rack.take_down(_) { dialog.confirm returned true }

view Page() {
  var has_started = studio.has_saved_work

  if not @has_started {
    <Welcome on.start={@has_started = true}/>
  } else if wall.chosen is some(choice) {
    <HungGallery choice={choice}/>
  } else if wall.is_open {
    <WallRoom/>
  } else if visit.exhibit is some(exhibit) {
    <VisitGallery exhibit={exhibit}/>
  } else {
    <Easel/>
  }
  if refusal.refused is not none { <RefusalDialog/> }
  <dialog.ConfirmDialog/>
}
