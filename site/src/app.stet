import ./easel { Easel }
import ./gallery { Gallery }
import ./studio
import ./visit
import ./welcome { Welcome }

view Page() {
  var has_started = studio.has_saved_work

  if not @has_started {
    <Welcome on.start={@has_started = true}/>
  } else if visit.exhibit is some(exhibit) {
    <Gallery exhibit={exhibit}/>
  } else {
    <Easel/>
  }
}
