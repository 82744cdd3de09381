// Every name with its figures, in a table that can be sorted by any of them.
import fields
import locale
import extra/data_table
import ../../src/results { RankedName, Results }
import ../../src/verdicts { RuledOut }

data Row { rank: Int, name: Text, authors: Text, liked: Int, recalled: Int, score: Int }

Row is fields.Fields

fn Row.new(ranked: RankedName) -> Row {
  RankedName { rank, name, authors, liked, recalled, score, .. } = ranked
  Row { rank, name, authors: locale.list(authors), liked, recalled, score }
}

pub view RankingTable(
  results: Results,
  rulings: [RuledOut],
  may_rule_out: Bool,
  on.rule_out: Text,
) {
  live columns = [
    data_table.column("rank", "#"),
    data_table.column("name", "Name", cell_class: "wrap"),
    data_table.column("liked", "Liked"),
    data_table.column("recalled", "Recalled"),
    data_table.column("score", "Both"),
  ]
  live rows = results.ranking.map(ranked => Row(ranked))
  live table = data_table.table(@rows, row => row.name, @columns, default_sort: "rank")

  <data_table.Table table={@table} label="Ranking" cards={false} class="ranking">
    view cell(row, field) {
      match field {
        "name" => <NameCell
          row={row}
          reason={rulings.first_where(it => it.name == row.name)?.reason}
          may_rule_out={may_rule_out}
          on.rule_out={on.rule_out(row.name)}
        />
        "score" => <ScoreBar score={row.score} out_of={results.voter_count}/>
        else => "{@table.cell_text(row, field)}"
      }
    }
  </data_table.Table>
  if @table.page_count > 1 { <data_table.Footer table={@table}/> }
}

view NameCell(row: Row, reason: Text?, may_rule_out: Bool, on.rule_out) {
  <div class="name-cell">
    <div class="name" class.ruled-out={reason is not none}>
      <span class="note-name">{row.name}</span><small class="muted">{row.authors}</small>
      if reason is some(why) { <span class="ruling danger">"Ruled out: {why}"</span> }
    </div>
    if may_rule_out and reason is none {
      <button class="small" aria-label="Rule out {row.name}" on.click={on.rule_out()}>
        "Rule out"
      </button>
    }
  </div>
}

view ScoreBar(score: Int, out_of: Int) {
  <span class="score">
    <span class="track wide-only">
      <span class="fill" style.width="{100 * score / max(out_of, 1)}%"></span>
    </span>
    <strong>"{score}"</strong>
  </span>
}
