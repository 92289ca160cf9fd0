// The first screen. Its picture was made with the guided nib, and is what Download gives.
import icons { Icon }

pub view Welcome(on.start) {
  <main class="welcome light">
    <img class="example" src="/example.svg" alt="A bearded face, drawn with one winding line"/>
    <div class="pitch">
      <h1>"A Face From " <em>"Far Away"</em></h1>
      <p class="lede">
        "That’s one line, and it never crosses itself. You can draw one, even if you can’t draw."
      </p>
      <ol>
        <li><b>"Wander"</b> " over a face, and linger where it’s dark."</li>
        <li><b>"Push slack"</b> " from where there’s too much to where there’s too little."</li>
        <li><b>"Step back,"</b> " and see if a stranger can tell who it is."</li>
      </ol>
      <button class="primary" on.click={on.start()}>
        "Meet your sitter" <Icon name={icons.arrow_right}/>
      </button>
      <div
        class="receding"
        role="img"
        aria-label="The same line from further and further away, as it turns into a portrait"
      >
        for _ in 0..4 { <span><img src="/example.svg" alt=""/></span> }
      </div>
    </div>
  </main>
}
