// A portrait from the wall, in the gallery as if she had just chosen.
import icons { Icon }
import ./gallery { Exits, Gallery }
import ./wall { Choice }

pub view HungGallery(choice: Choice) {
  <Gallery exhibit={choice.exhibit} moment={:decided} class="hung">
    <Exits thread={choice.exhibit.thread}>
      view way_back() {
        <button class="primary" autofocus on.click={wall.go_back()}>
          <Icon name={icons.arrow_left}/>"Back to the wall"
        </button>
      }
      <button on.click={wall.take_down(choice.hook)}>
        <Icon name={icons.trash_2}/>"Take it down"
      </button>
    </Exits>
  </Gallery>
}
