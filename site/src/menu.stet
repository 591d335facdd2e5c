// The dialog in which to choose a lettuce.
import icons { Icon }
import ./game
import ./garden { Lettuce }
import ./lettuce_art { LettuceArt }
import ./level { banquet_lettuces }
import ./panel { Panel }
import ./saving

pub view Menu(on.choose: Lettuce, on.close) {
  var salad = game.todays_salad()

  <Panel title="Choose a lettuce" on.close={on.close()}>
    <div class="dishes">
      for lettuce in garden.lettuces + [@salad, garden.banquet] {
        <Dish lettuce={lettuce} on.choose={on.choose(lettuce)}/>
      }
    </div>
  </Panel>
}

view Dish(lettuce: Lettuce, on.choose) {
  level = lettuce.level()
  best = saving.stars.best(lettuce.id)
  is_current = lettuce.id == game.lettuce.id

  <button
    class="plain dish"
    aria-current={is_current}
    autofocus={is_current}
    on.click={on.choose()}
  >
    <svg class="head" viewBox="-8 -8 16 16" aria-hidden="true"><LettuceArt hue={lettuce.hue}/></svg>
    <span class="about">
      <strong>{lettuce.name}</strong>
      <small>
        if level.is_banquet {
          "{banquet_lettuces} lettuces"
        } else {
          "{level.distance} cm, weighs {lettuce.weight}"
        }
      </small>
    </span>
    if level.is_banquet {
      <span class="best">
        if saving.best_score > 0 {
          "Best: {saving.best_score} of {banquet_lettuces}"
        } else {
          "No best yet"
        }
      </span>
    } else {
      <span class="stars" role="img" aria-label="{best} of 3 stars">
        for i in 0..3 {
          <span class.won={i < best}><Icon name={icons.star} class="star"/></span>
        }
      </span>
    }
  </button>
}
