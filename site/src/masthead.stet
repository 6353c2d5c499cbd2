// The title, the links to other puzzles, and the switch that makes them harder.
import icons { Icon }
import ./game
import ./level { Level }

pub view Masthead() {
  <header>
    <h1>"Balls " <em>"Down the"</em> " Keyboard"</h1>
    <nav class="levels" aria-label="Levels">
      for level in Level.all {
        id = game.record.first_unsolved(level)
        <a href="?puzzle={id.name()}" aria-current={if level == game.id.level { "true" }}>
          {level.title}
        </a>
      }
    </nav>
    <nav class="numbers" aria-label="Puzzles">
      <h2>{game.id.title()}</h2>
      if game.has_been_solved { <span class="badge success">"Solved"</span> }
      <Neighbor steps={-1} label="Earlier puzzle"><Icon name={icons.chevron_left}/></Neighbor>
      <Neighbor steps={1} label="Later puzzle"><Icon name={icons.chevron_right}/></Neighbor>
    </nav>
    <label class="extra-smudge">
      <input
        type="checkbox"
        role="switch"
        checked={game.has_extra_smudge}
        on.change={game.set_extra_smudge(checked)}
      />
      "Extra smudge"
    </label>
  </header>
}

view Neighbor(steps: Int, label: Str, children: view()) {
  id = game.id.plus(steps) else return

  <a class="button ghost icon" href="?puzzle={id.name()}" aria-label={label}>children()</a>
}
