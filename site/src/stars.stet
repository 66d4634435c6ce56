import icons { Icon }
import ./scores

pub view Stars(earned: Int) {
  <span class="stars" role="img" aria-label="{earned} of {scores.max_stars} stars">
    for star in 0..scores.max_stars {
      <span class.earned={star < earned}><Icon name={icons.star}/></span>
    }
  </span>
}
