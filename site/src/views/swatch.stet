import ../plot/inks { Color }

// A patch of one of the plot's colors.
pub view Swatch(color: Color, ...span) {
  <span
    class="swatch"
    style.background-color="rgb({color.red} {color.green} {color.blue})"
    ...
  ></span>
}
