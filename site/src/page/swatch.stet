// Small pictures that appear outside the canvas.
import icons { Icon }
import ../puzzles/puzzle { Stars }
import ../rules/liquid { Liquid }

pub view Swatch(liquid: Liquid) {
  <span class="swatch liquid-{liquid.name}">
    match liquid {
      :water => <Icon name={icons.droplet}/>
      :red => <Icon name={icons.circle}/>
      :orange => <Icon name={icons.triangle}/>
      :yellow => <Icon name={icons.diamond}/>
      :green => <Icon name={icons.cross}/>
      :blue => <Icon name={icons.square}/>
      :violet => <Icon name={icons.moon}/>
    }
  </span>
}

pub view Rating(stars: Stars) {
  <span class="rating" role="img" aria-label={stars.with_noun("star", "stars")}>
    for place in 0..3 { <Icon name={icons.star} class.earned={place < stars}/> }
  </span>
}
