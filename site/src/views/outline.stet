// The nested lumps again, as a tree that can be read and walked with the keyboard.
import extra/tree_view
import extra/viewers/trees
import ../state/explorer
import ../state/headcount
import ../state/record
import ../state/selection
import ./name_lists { marked }

live nesting = trees.from_records(
  explorer.packed.sorted_by(it => -explorer.ball.dependence.lump_size(it, headcount.census.joined)),
  person => trees.Item {
    id: explorer.ball.people[person].name,
    label: marked(person),
    detail: if cost(person) == 0 { "" } else { "+{cost(person)}" },
    starts_open: explorer.ball.people[person].is_founder,
  },
  person => name_of(explorer.ball.dependence.holders[person]),
)

fn cost(person: Size) -> Size { explorer.ball.dependence.cost(person, headcount.census) }

fn name_of(person: Size?) -> Text? { explorer.ball.people[try person].name }

pub view Outline() {
  live tree = tree_view.tree(
    @nesting,
    selected: name_of(selection.chosen),
    selects_branches: true,
    on.select: selection.choose(record.network.find(value)),
  )

  if explorer.packed.is_empty() {
    <p class="muted">"Nobody is in the ball."</p>
  } else {
    <tree_view.Rows tree={@tree} label="Who depends on whom"/>
  }
}
