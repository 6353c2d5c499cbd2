// The stage behind the keyboard, where the juggler keeps the balls up until they're thrown.
import ./coloring { Color }
import ./flight { Pose }
import ./game
import ./playback

pub view Stage() {
  <div class="stage" class.cheering={game.is_solved} aria-hidden="true">
    <svg class="juggler" viewBox="0 0 160 150">
      <Juggler/>
      for color in game.colors { <JuggledBall color={color}/> }
    </svg>
    <div class="air">
      for color in game.colors { <FlyingBall color={color}/> }
    </div>
  </div>
}

// Each color's ball, if it's steady. Every frame of a tune needs these, and only a move changes
// them.
live steady_balls =
  Color.all.map(color => if game.work.trail(color) is :steady(ball) { some(ball) } else { none })

fn pose_of(color: Color) -> Pose? {
  if not (try playback.part).includes(color) { return none }
  steady = @steady_balls[Int(color)]
  flight.pose(game.grid, game.work.spots_of(color), steady, try playback.position)
}

view JuggledBall(color: Color) {
  <circle
    class="juggled color-{color.name}"
    class.thrown={pose_of(color) is not none}
    style.--turn={F64(Int(color)) / F64(game.colors.size)}
    r="7.5"
  />
}

view FlyingBall(color: Color) {
  pose = pose_of(color) else return

  <span
    class="ball color-{color.name}"
    style.left="{pose.x}%"
    style.bottom="{pose.height}%"
    style.opacity={pose.opacity}
  >
    "{color.number()}"
  </span>
}

view Juggler() {
  <g class="arm left">
    <path class="sleeve" d="M66 96 52 116 36 106"/>
    <circle class="white" cx="33" cy="103" r="5.5"/>
  </g>
  <g class="arm right">
    <path class="sleeve" d="M94 96 108 116 124 106"/>
    <circle class="white" cx="127" cy="103" r="5.5"/>
  </g>
  <path class="black" d="M66 128H94L95 150H82L80 140 78 150H65Z"/>
  <path class="coat" d="M63 92Q80 84 97 92L95 120 101 144 80 128 59 144 65 120Z"/>
  <path class="white" d="M72 88H88L80 116Z"/>
  <path class="brass" d="M72 89 88 97V89L72 97Z"/>
  <circle class="brass" cx="80" cy="121" r="1.8"/>
  <circle class="face" cx="80" cy="73" r="15"/>
  <path class="features" d="M72 71q2-3 4 0M84 71q2-3 4 0M80 77q-5 4-10 0M80 77q5 4 10 0"/>
  <path class="smile" d="M75 81q5 8 10 0Z"/>
  <path class="black" d="M67 38H93L91 60H99V64H61V60H69Z"/>
  <path class="brass" d="M68.5 55H91.5L91 60H69Z"/>
}
