// How the picture opens in a browser: it fills the window's width and scrolls down, and a street
// that would then be too small to read scrolls sideways too. A `width` is in the picture's units.
import markup
import ./layout { min_lots, panel_height, width_of }

// In a window that's 1280 pixels wide or more, each century is at least 300 pixels tall.
const min_window_pixels = 1280 - 20  // A scroll bar takes some of it.
const min_panel_pixels = 300

// A short street shrinks to fit even a small window. A long one keeps a width that can be read.
type Fit = shrinks | scrolls(min_pixels: Int)

fn fit(width: Int) -> Fit {
  // Going just over leaves room for the browser's rounding.
  readable = width * min_panel_pixels / panel_height + 1
  if readable > min_window_pixels { :scrolls(readable) } else { :shrinks }
}

// The picture's outermost element, which also sets the defaults for its text and strokes.
pub fn frame(contents: Html, width: Int, height: Int) -> Html {
  min_width = match fit(width) {
    :shrinks => 0
    :scrolls(min_pixels) => min_pixels
  }

  """
    <svg xmlns='http://www.w3.org/2000/svg' viewBox='0 0 {width} {height}' style='width: 100%; min-width: {min_width}px; height: auto; background: #07060f; color-scheme: dark' font-family='Verdana, DejaVu Sans, sans-serif' text-anchor='middle' stroke-linecap='round' stroke-linejoin='round'>
    {contents}</svg>

    """
}

// The middle of a street that scrolls sideways may be out of sight, so a banner that's centred on
// it slides left to the middle of the window.
pub fn keep_in_sight(banner: Html, width: Int) -> Html {
  if fit(width) is :shrinks { return banner }

  // A vw is a hundredth of the window, so its middle is 50vw pixels in. But a px in this transform
  // is one of the picture's units, of which `panel_height` fill `min_panel_pixels` while it
  // scrolls.
  half_window = 50 * panel_height / min_panel_pixels
  half_narrowest = width_of(min_lots) / 2  // Any title fits the narrowest picture.
  "<g style='transform: translateX(min(0px, max({half_window}vw, {half_narrowest}px) - {width / 2}px))'>{banner}</g>"
}
