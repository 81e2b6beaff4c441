// Small pictures that stand for a band and for how it looks.
import icons { Icon }
import ./artwork
import ./plate { Motif, Ware }
import ./strobe { Motion }
import ./wording

pub view MotifBadge(motif: Motif, ware: Ware, band: Int) {
  shape = artwork.shape(motif)
  inks = artwork.inks(ware, band)
  glaze = artwork.glaze(ware)

  <svg class="motif" viewBox="-70 -70 140 140" aria-hidden="true">
    <circle r="70" fill={glaze}/>
    <path d={shape.body} fill={inks.body}/>
    <path d={shape.accent} fill={inks.accent}/>
    <path d={shape.lines} fill="none" stroke={glaze} stroke-width="3" stroke-linecap="round"/>
  </svg>
}

pub view LookBadge(motion: Motion) {
  <span class="seen seen-{motion.look.name}">
    match motion.look {
      :frozen => <Icon name={icons.snowflake}/>
      :doubled => <Icon name={icons.layers_2}/>
      :tripled => <Icon name={icons.layers}/>
      :forward => <Icon name={icons.rotate_cw}/>
      :backward => <Icon name={icons.rotate_ccw}/>
      :blurred => <Icon name={icons.wind}/>
    }
    <span>{wording.look_name(motion.look)}</span>
    if motion.pace is some(pace) { " " <span class="pace">"pace {pace}"</span> }
  </span>
}
