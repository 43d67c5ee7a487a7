// Binds pages into one HTML file, which prints each of them on its own piece of paper.
import markup
import ./page

// An Html can't take a rule into its style, so this is plain text, and `title` isn't escaped. A
// break comes before each page but the first, since one after the last would add a blank page.
pub fn of(title: Literal, pages: [Html]) -> Text {
  """
    <!doctype html>
    <html lang="en">
    <head>
    <meta charset="utf-8">
    <title>{title}</title>
    <style>
    {page.print_rule}
    body \{ margin: 0 }
    body > svg \{ display: block }
    body > svg + svg \{ break-before: page }
    </style>
    </head>
    <body>
    {Html.join(pages).xml()}</body>
    </html>

    """
}
