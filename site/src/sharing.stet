// Ways to take a finished kolam away from the page.
import browser
import icons { Icon }
import widgets/toasts
import ./game
import ./kolam { Kolam }
import ./strokes

pub view Sharing() {
  <div class="row">
    <button class="ghost" on.click={save_picture()}>
      <Icon name={icons.download}/>"Save the picture"
    </button>
    <button class="ghost" on.click={await copy_link()}>
      <Icon name={icons.link}/>"Copy a link to it"
    </button>
  </div>
}

fn copy_link() {
  page = browser.window.location.origin + browser.window.location.pathname
  link = "{page}?lesson={game.pattern.lesson}&pattern={game.pattern.seed}"
  if await Clipboard.write(link) {
    toasts.show("Copied. The link sets a friend this same puzzle.")
  } else {
    toasts.show("This browser wouldn't copy the link, which is {link}", kind: :error, duration: 0s)
  }
}

fn save_picture() {
  name = "kolam-{game.pattern.lesson}-{game.pattern.seed}.svg"
  Files.download(File([picture(game.puzzle.target)], name))
}

// A file has no style sheet, so this carries its own colors.
fn picture(kolam: Kolam) -> Text {
  """
    <svg xmlns="http://www.w3.org/2000/svg" viewBox="{strokes.view_box(kolam.grid)}">
      <rect x="-50%" y="-50%" width="100%" height="100%" fill="#7d2a1a"/>
      <g stroke="#fff8ec" stroke-linecap="round">
        <path d="{strokes.whole_kolam(kolam)}" fill="#d4740f" fill-rule="evenodd" stroke-width="1.35"/>
        <path d="{strokes.dots(kolam.grid)}" stroke-width="2.8"/>
      </g>
    </svg>
    """
}
