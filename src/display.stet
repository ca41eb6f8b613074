// What the whole class sees. A Credit holds only counts, so no learner's mistake can show here.
import unicode
import ./class { Step }
import ./lines { Record }
import ./relay { Relay }

const bar_width = 20

// How many of a step's records came from the learner's program, and how many from the understudy.
pub type Credit { title: Text, learner: Text, own: Size, covered: Size }

pub fn Credit.new(step: Step, relay: Relay) -> Credit {
  claim result.learner == step.learner and result.own == relay.credited
  claim result.own + result.covered == relay.output().size

  own = relay.credited
  Credit { title: step.title, learner: step.learner, own, covered: relay.output().size - own }
}

fn Credit.filled_cells(self) -> Int {
  require @own + @covered > 0

  // The bar never flatters: it's full only if the understudy wrote nothing.
  claim 0 <= result and result * (@own + @covered) <= @own * bar_width
  claim (result == bar_width) == (@covered == 0)

  @own * bar_width / (@own + @covered)
}

fn Credit.bar(self) -> Text {
  if @own + @covered == 0 { return "" }
  filled = @filled_cells()
  "█".repeat(filled) + "░".repeat(bar_width - filled)
}

pub fn render(budget: [Record], credits: [Credit]) -> List<u8> {
  claim result.starts_with(lines.as_lines(budget) + ['\n'])

  var rows: List<List<Text>> = [["Step", "Learner", "Own records", "Understudy's"]]
  for at, credit in credits {
    rows.push([
      "{at + 1}. {credit.title}",
      credit.learner,
      credit.own.with_commas(),
      credit.covered.with_commas(),
      credit.bar(),
    ])
  }

  concat([lines.join(budget), "\n", unicode.format_table(rows, [:left, :left, :right, :right])])
}

test "the budget comes first, and then each learner's share of their step" {
  credits = [
    Credit { title: "Tidy", learner: "João", own: 1999, covered: 1 },
    Credit { title: "Find refunds", learner: "Bia", own: 0, covered: 0 },
  ]

  expect render([copy "food 12".bytes], credits).utf8() == """
    food 12

    Step             Learner  Own records  Understudy's
    1. Tidy          João           1,999             1  ███████████████████░
    2. Find refunds  Bia                0             0

    """
}
