import ./easel { Easel }
import ./gallery { Gallery }
import ./visit

view Page() {
  if visit.verdict is some(verdict) { <Gallery verdict={verdict}/> } else { <Easel/> }
}
