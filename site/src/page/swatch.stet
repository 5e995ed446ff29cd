// A liquid's color and motif, as they appear outside the canvas.
import icons { Icon }
import ../rules/liquid { Liquid }

pub view Swatch(liquid: Liquid) {
  <span class="swatch liquid-{liquid.name}">
    match liquid {
      :water => <Icon name={icons.droplet}/>
      :red => <Icon name={icons.circle}/>
      :orange => <Icon name={icons.triangle}/>
      :yellow => <Icon name={icons.diamond}/>
      :green => <Icon name={icons.cross}/>
      :blue => <Icon name={icons.square}/>
      :violet => <Icon name={icons.moon}/>
    }
  </span>
}
