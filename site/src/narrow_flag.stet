// The sign of a blank that only two or three numbers fit.
import icons { Icon }

pub view NarrowFlag() {
  <span class="narrow-flag" aria-hidden="true"><Icon name={icons.chevrons_right_left}/></span>
}
