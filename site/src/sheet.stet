// The sheet of paper: the face in pale gray, the line over it, and marks that follow the hand.
import ./canvas { LineCanvas, TonesCanvas }
import ./geometry { Point, sheet_height, sheet_width }
import ./gestures
import ./slack
import ./stretch
import ./studio
import ./svg_path
import ./vector { Vector }

fn place_of(event: PointerEvent) -> Vector {
  Vector { x: event.x, y: event.y } * (F64(sheet_width) / event.width)
}

// The arrow keys stand in for the pointer, and Space puts it down or picks it up.
fn steer(event: KeyEvent) {
  middle = Point { x: sheet_width / 2, y: sheet_height / 2 }
  hand = gestures.hand else (studio.draft.thread.tip() else middle)
  if direction_of(event.key) is some(direction) {
    next = (Vector.of(hand) + direction * (if event.shift { 400.0 } else { 100.0 })).point()
    gestures.move_hand(Vector.of(next), event.time_stamp)
  } else if event.key != " " {
    return
  } else if not event.repeat {
    if gestures.is_pressing {
      gestures.release(event.time_stamp)
    } else {
      gestures.press(hand, event.time_stamp)
    }
  }

  event.prevent_default()
}

table direction_of(key: Str) -> Vector? {
  "ArrowLeft"  => Vector { x: -1.0 }
  "ArrowRight" => Vector { x: 1.0 }
  "ArrowUp"    => Vector { y: -1.0 }
  "ArrowDown"  => Vector { y: 1.0 }
  else         => none
}

pub view Sheet(shows_face: Bool) {
  // Only the pointer that came down first draws, so a second finger or a palm does nothing.
  var pointer: Int? = none

  fn press(event: PointerEvent) {
    if event.button != 0 or @pointer is not none { return }
    @pointer = event.id
    gestures.press(place_of(event).point(), event.time_stamp)
  }

  fn follow(event: PointerEvent) {
    if @pointer is none or @pointer == event.id {
      gestures.move_hand(place_of(event), event.time_stamp)
    }
  }

  fn lift(event: PointerEvent) {
    if @pointer != event.id { return }
    @pointer = none
    gestures.release(event.time_stamp)
    if event.touch { gestures.withdraw_hand() }
  }

  fn lose_hand() {
    @pointer = none
    gestures.interrupt()
    gestures.withdraw_hand()
  }

  // A button that's let go in another window is never reported.
  task let_go_on_leaving {
    loop {
      await Window.wait_for(["blur"])
      lose_hand()
    }
  }

  <div
    id="sheet"
    class="sheet"
    role="application"
    aria-label="The sheet. The arrow keys move your hand, and Space presses or lets go."
    tabindex="0"
    on.pointerdown={press(event)}
    on.pointermove={follow(event)}
    on.pointerup={lift(event)}
    on.pointercancel={if @pointer == event.id { lose_hand() }}
    on.pointerleave={if not gestures.is_pressing { gestures.withdraw_hand() }}
    on.keydown={steer(event)}
    on.blur={lose_hand()}
  >
    if shows_face { <TonesCanvas class="guide" tones={studio.face}/> }
    <LineCanvas
      class="line"
      points={studio.draft.thread.points}
      role="img"
      aria-label="Your drawing"
    />
    <svg viewBox="0 0 {sheet_width} {sheet_height}" aria-hidden="true">
      match gestures.tool {
        :pen => <PenMarks/>
        :slack => <SlackMarks/>
        :pull => <PullMarks/>
      }
    </svg>
  </div>
}

view PenMarks() {
  live tip = studio.draft.thread.tip()
  live is_resting = gestures.gesture is :resting

  if gestures.hand is some(hand) {
    <circle class="ring" cx={hand.x} cy={hand.y} r={gestures.nib.radius}/>
    if @is_resting and @tip is some(tip) {
      <line class="lead" x1={tip.x} y1={tip.y} x2={hand.x} y2={hand.y}/>
    }
  }
  <RedDot/>
}

view RedDot() {
  if studio.draft.thread.tip() is some(tip) { <circle class="tip" cx={tip.x} cy={tip.y} r="55"/> }
}

view PullMarks() {
  if gestures.gesture is :pulling(pull) {
    <path class="stretch" d={svg_path.of(pull.knots)}/>
    <circle class="grip" cx={pull.held().x} cy={pull.held().y} r="110"/>
  }
  if gestures.hand is some(hand) {
    <circle class="ring" cx={hand.x} cy={hand.y} r={stretch.grasp}/>
  }
  <RedDot/>
}

view SlackMarks() {
  match gestures.gesture {
    :aiming(from) => <Flow from={from} to={gestures.destination}/>
    :pushing(push) => <Flow from={push.from} to={push.to}/>
    else => if gestures.hand is some(hand) {
      <circle class="ring source" cx={hand.x} cy={hand.y} r={slack.radius}/>
    }
  }
}

view Flow(from: Point, to: Point?) {
  <circle class="ring source" cx={from.x} cy={from.y} r={slack.radius}/>
  if to is some(goal) {
    <line class="flow-line" x1={from.x} y1={from.y} x2={goal.x} y2={goal.y}/>
    <circle class="ring goal" cx={goal.x} cy={goal.y} r={slack.radius}/>
  }
}
