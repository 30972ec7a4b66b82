// A small button that shows only an icon. Its tooltip is the verb, and a screen reader hears the
// object too.
import icons { Drawing, Icon }

pub view IconButton(icon: Drawing, verb: Str, object: Str = "", ...button) {
  <button class="ghost icon small" aria-label={"{verb} {object}".trim()} data-tip={verb} ...>
    <Icon name={icon}/>
  </button>
}
