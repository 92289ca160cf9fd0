// A portrait from the wall, in the gallery as if she had just chosen.
import icons { Icon }
import ./gallery { Exits, Gallery }
import ./moving
import ./wall { Choice }

pub view HungGallery(choice: Choice) {
  fn work_on_again() {
    outcome = await moving.work_on_again(choice.hook, choice.drawing)
    if outcome is :done { wall.leave() }
  }

  <Gallery exhibit={choice.exhibit} moment={:decided} class="hung">
    <Exits thread={choice.exhibit.thread}>
      view way_back() {
        <button class="primary" autofocus on.click={wall.go_back()}>
          <Icon name={icons.arrow_left}/>"Back to the wall"
        </button>
      }
      <button aria-describedby="fate" on.click={await work_on_again()}>
        <Icon name={icons.pencil}/>"Work on it again"
      </button>
      <button on.click={wall.take_down(choice.hook)}>
        <Icon name={icons.trash_2}/>"Take it down"
      </button>
      <p id="fate">{warning(moving.fate)}</p>
    </Exits>
  </Gallery>
}

table warning(fate: moving.Fate) -> Str {
  :hung    => "Working on it again hangs the drawing that’s on your easel."
  :dropped => "Working on it again drops the short or cleared line on your easel."
  :blank   => ""
}
