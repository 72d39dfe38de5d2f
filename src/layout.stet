// What every page has in common.
import markup

const style: Html = embed "style.html"

// The rest of the page follows this.
pub fn top(title: Str) -> Html {
  """
    <!doctype html><html lang="en"><meta charset="utf-8">
    <meta name="viewport" content="width=device-width, initial-scale=1">
    <title>{title}</title>{style}<h1>{title}</h1>
    """
}
