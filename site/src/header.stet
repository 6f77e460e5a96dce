// The title, the choice of recipe, and the tools.
import icons { Icon }
import ./help { Help }
import ./play
import ./results { StarRow }
import ./rules/recipe { Recipe }
import ./saved_bests
import ./session
import ./sound

action start_over(recipe: Recipe) {
  skip if running

  if await play.may_start() { play.start(recipe) }
}

pub view Header() {
  var shows_help = false

  <header>
    <hgroup>
      <h1>"Toss the Strudel Dough"</h1>
      <p>"Five tosses to cover the table, thin enough to read through."</p>
    </hgroup>
    <div class="tools">
      <div class="segmented recipes" role="group" aria-label="Recipe">
        for choice in Recipe.all { <RecipeButton choice={choice}/> }
      </div>
      <Tool label="Start over" on.click={start_over(session.current.recipe)}>
        <Icon name={icons.rotate_ccw}/>
      </Tool>
      <Tool label={if sound.is_muted { "Unmute" } else { "Mute" }} on.click={sound.toggle()}>
        <Icon name={if sound.is_muted { icons.volume_x } else { icons.volume_2 }}/>
      </Tool>
      <Tool label="How to play" on.click={@shows_help = true}>
        <Icon name={icons.circle_question_mark}/>
      </Tool>
    </div>
  </header>
  if @shows_help { <Help on.close={@shows_help = false}/> }
}

view Tool(label: Str, children: view(), ...button) {
  <button class="ghost icon" aria-label={label} data-tip={label} ...>children()</button>
}

view RecipeButton(choice: Recipe) {
  is_chosen = choice == session.current.recipe

  <button
    id="recipe-{choice.name}"
    aria-pressed={is_chosen}
    on.click={if not is_chosen { start_over(choice) }}
  >
    {choice.label}
    <StarRow stars={saved_bests.result_for(choice).stars}/>
  </button>
}
