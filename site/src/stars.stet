import icons { Icon }

pub view Stars(earned: Int) {
  <span class="stars" role="img" aria-label="{earned} of 3 stars">
    for star in 0..3 {
      <span class.earned={star < earned}><Icon name={icons.star}/></span>
    }
  </span>
}

pub view Seal() {
  <span class="seal" role="img" aria-label="Gold seal"><Icon name={icons.badge_check}/></span>
}
