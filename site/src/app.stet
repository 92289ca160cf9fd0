import widgets/dialog
import ./double_press  // Its task starts with the page.
import ./easel { Easel }
import ./gallery { VisitGallery }
import ./hung_gallery { HungGallery }
import ./moving
import ./rack
import ./refusal { RefusalDialog }
import ./saved { Saved }
import ./studio
import ./thread { Thread }
import ./visit
import ./wall
import ./wall_room { WallRoom }
import ./welcome { Welcome }

// No edit changes a thread's allowance, and these stop any code from making one with more ink.
claim never uses Thread.new
claim never uses Thread.of except [Saved.thread]

// The easel's drawing isn't replaced until it's been put away, and no portrait is taken down
// without a yes. Nothing else touches the wall.
claim before studio.swap_for(_) { moving.put_away returned :done }
claim before studio.start_afresh(_) { moving.put_away returned :done }
claim before rack.take_down(_) { dialog.confirm returned true }
claim never uses rack.replace_copies except [moving.put_away]
claim never uses rack.take_down except [moving.take_down]
claim never uses Storage.set_file except [rack.replace_copies, rack.take_down]

view Page() {
  var has_started = studio.has_saved_work

  if not @has_started {
    <Welcome on.start={@has_started = true}/>
  } else if wall.chosen is some(choice) {
    <HungGallery choice={choice}/>
  } else if wall.is_open {
    <WallRoom/>
  } else if visit.exhibit is some(exhibit) {
    <VisitGallery exhibit={exhibit}/>
  } else {
    <Easel/>
  }
  if refusal.refused is not none { <RefusalDialog/> }
  <dialog.ConfirmDialog/>
}
