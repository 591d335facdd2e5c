// The dialog in which to choose a lettuce.
import icons { Icon }
import widgets/dialog
import ./game
import ./garden { Lettuce }
import ./lettuce_art { LettuceArt }

pub view Menu(on.choose: Lettuce, on.close) {
  var salad = game.todays_salad()

  <dialog.Dialog class="menu" aria-labelledby="menu-title" on.close={on.close()}>
    <header>
      <h2 id="menu-title">"Choose a lettuce"</h2>
      <button class="ghost icon" aria-label="Close" on.click={on.close()}>
        <Icon name={icons.x}/>
      </button>
    </header>
    <div class="dishes">
      for lettuce in garden.lettuces + [@salad] {
        <Dish lettuce={lettuce} on.choose={on.choose(lettuce)}/>
      }
    </div>
  </dialog.Dialog>
}

view Dish(lettuce: Lettuce, on.choose) {
  level = lettuce.level()
  best = game.best_stars(lettuce)
  is_current = lettuce.id == game.lettuce.id

  <button
    class="plain dish"
    aria-current={is_current}
    autofocus={is_current}
    on.click={on.choose()}
  >
    <svg class="head" viewBox="-8 -8 16 16" aria-hidden="true"><LettuceArt hue={lettuce.hue}/></svg>
    <span class="about">
      <strong>{lettuce.name}</strong>
      <small>"{level.distance} cm out, weighs {lettuce.weight}"</small>
    </span>
    <span class="stars" role="img" aria-label="{best} of 3 stars">
      for i in 0..3 {
        <span class.won={i < best}><Icon name={icons.star} class="star"/></span>
      }
    </span>
  </button>
}
