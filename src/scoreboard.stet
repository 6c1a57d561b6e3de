// The words in the picture: each rule's column of the table, and the legend.
import markup
import ./clock
import ./comparison { Row }
import ./figures
import ./marks

const line_height = 17
const column_gap = 22

// The two halves of the table stand side by side, and this leaves room for both.
pub const min_width = 370

pub data Scoreboard { times: List<Row>, passing: List<Row>, bags: List<Row> }

// The rows about bags go below both halves.
fn Scoreboard.bags_top(self) -> Int { max(@times.size, @passing.size) * line_height }

pub fn Scoreboard.height(self) -> Int { @bags_top() + @bags.size * line_height }

// Draws the cells of the rule at this position.
pub fn Scoreboard.draw(self, rule: Size, width: Int) -> Html {
  half = (width - column_gap) / 2
  """
    {column(@times, rule, half)}
    <g transform="translate({width - half} 0)">{column(@passing, rule, half)}</g>
    <g transform="translate(0 {@bags_top()})">{column(@bags, rule, half)}</g>
    """
}

fn column(rows: [Row], rule: Size, width: Int) -> List<Html> {
  var lines = List<Html>()
  for position, row in rows {
    y = (position + 1) * line_height - 5
    cell = row.cells[rule]
    if row.reason is some(reason) {
      lines.push(
        "<circle cx=\"5\" cy=\"{y - 4}\" r=\"3.5\" fill=\"{marks.color_of(reason).text()}\"/>"
      )
    }

    // A reason is no better for being rare, since the guests may be passed by for another.
    style = if cell.is_best and row.reason is none { "cell best" } else { "cell" }
    lines.push("""
      <text x="{if row.reason is none { 0 } else { 14 }}" y="{y}">{row.label}</text>
      <text class="{style}" x="{width}" y="{y}">{cell.text}</text>
      <path class="ruled" d="M0 {y + 4}h{width}"/>

      """)
  }

  lines
}

// One line, which stands on y = 0.
pub fn legend(has_porters: Bool) -> Html {
  porter: Html = if has_porters {
    """
      <use href="#porter" x="1004" y="3"/><use href="#checked" x="1013" y="3"/>
      <text class="note" x="1023">a porter with a checked bag</text>
      """
  } else {
    ""
  }

  reddening = figures.reddening(0s)
  shades: List<Html> = List.filled_by(5, step => {
    wait = figures.fully_red * step / 4
    x = 56 + 44 * step
    """
      <use href="#guest" x="{x}" y="3" fill="{reddening.value_at(wait).text()}"/>
      <text class="note" x="{x + 7}">{clock.show(wait)}</text>
      """
  })

  """
    <text class="note">Waited</text>{shades}
    <g fill="{reddening.value_at(0s).text()}">
    <use href="#guest" x="304" y="3"/><use href="#guest" x="313" y="3"/><path class="party" d="M302 4h13"/>
    <text class="note" x="323">a party that rides together</text>
    <use href="#guest" x="494" y="3"/>
    <circle cx="497" cy="-14" r="2.6" fill="{marks.color_of(:party).text()}"/>
    <text class="note" x="505">passed by: the dot's color says why (see the table)</text></g>
    <text class="note" x="800"><tspan class="best">Green</tspan> is the best of the three.</text>{porter}
    """
}
