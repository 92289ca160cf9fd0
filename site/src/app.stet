import ./easel { Easel }

view Page() {
  <Easel/>
}
