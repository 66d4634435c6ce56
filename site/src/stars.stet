import icons { Icon }
import ./targets

pub view Stars(earned: Int) {
  <span class="stars" role="img" aria-label="{earned} of {targets.max_stars} stars">
    for star in 0..targets.max_stars {
      <span class.earned={star < earned}><Icon name={icons.star}/></span>
    }
  </span>
}
