// Draws the preview that preview.stet works out for a CSV file, or else the file's problems.
import extra/term_ui as ui
import extra/tui { Style }
import ./intake { Problems }
import ./layout { Line }
import ./preview { Preview }
import ./sheet { Sheet }
import ./spreadsheet { Spreadsheet }
import ./styles

// The state is copied at each key, so the large parts are frozen.
pub type PreviewView {
  file: Frozen<Spreadsheet>,
  // This is none if the file has problems.
  pub readonly preview: Frozen<Preview>?,
  lines: Frozen<List<Line>>,
  // Why it's being shown a second time.
  warning: Text = "",
}

// Returns none if the file would change nothing.
pub fn PreviewView.of(figures: Sheet, file: Frozen<Spreadsheet>) -> PreviewView? {
  found = Preview.of(figures, file.value) catch Problems(problems) {
    lines = problems.all.map(problem => Line { role: :item, text: problem.message() })
    return PreviewView { file, preview: none, lines: Frozen.of(lines) }
  }

  previewed = try found
  PreviewView { file, lines: Frozen.of(previewed.lines()), preview: Frozen.of(previewed) }
}

// Compares the file, as it was first read, with newer figures.
pub fn PreviewView.afresh(self, figures: Sheet, warning: Str) -> PreviewView? {
  PreviewView { ..try PreviewView.of(figures, @file), warning }
}

pub fn PreviewView.show(self) {
  lines = @lines.value
  if not @warning.is_empty() { ui.text(@warning, style: styles.warning) }
  title: Text = if @preview is none {
    "The file is refused, and nothing was changed. It has {lines.size.with_noun("problem", "problems")}."
  } else {
    "This is what the file would change. Nothing is saved yet."
  }

  ui.text(title, style: Style { bold: true })
  ui.label("")
  ui.with_size((width, _) => ui.scroll_list("preview", lines.size, at => {
    // The last two columns are left for the scrollbar. `ui.text` breaks a word that's still too
    // long.
    for row in layout.wrap(lines[at].text, width - 2) {
      ui.text(row, style: styles.line_style(lines[at].role))
    }
  }))
}

pub fn scroll_to_top() { ui.scroll_to("preview", 0) }
