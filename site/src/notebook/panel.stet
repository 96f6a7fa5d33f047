// The open notebook: the plain's table, and under it the watched pack's diary.
import fields
import extra/data_table
import ../rank_name { RankName, Swatch }
import ../rules/council { Rank }
import ../words
import ./diary { Diary, Entry }
import ./notebook { Notebook }
import ./score { Row, Score }
import ./wording

// The last line has no `rank`, since it's for them all.
data Line { rank: Rank?, row: Row }
Line is fields.Fields

// What the panel shows.
pub type NotebookReport { lines: List<Line>, pack: Size, diary: Diary }

pub fn NotebookReport.of(notebook: Notebook, pack: Size) -> NotebookReport {
  by_rank =
    List.filled_by(notebook.rows.size, at => Line { rank: Rank.all[at], row: notebook.rows[at] })
  NotebookReport {
    lines: by_rank + [Line { rank: none, row: notebook.all() }],
    pack,
    diary: notebook.diaries[pack],
  }
}

// It takes the focus so that the keys can scroll it.
pub view NotebookPanel(report: NotebookReport) {
  <section class="notebook glass" aria-label="The notebook" tabindex="0">
    <h2>"Rallies carried on the plain"</h2>
    <Scores lines={report.lines}/>
    <header>
      <h2>{words.pack_name(report.pack)}</h2>
      <p class="total">{wording.total(report.diary.total)}</p>
    </header>
    <ol class="diary">
      for at, entry in report.diary.entries key report.diary.total.closed - at {
        <DiaryEntry entry={entry} pack={report.pack}/>
      }
    </ol>
  </section>
}

view Scores(lines: List<Line>) {
  live columns = [
    data_table.column("proposer", "Proposer", sortable: false, has_data: false),
    data_table.column("left_alone", "Left alone", sortable: false, has_data: false),
    data_table.column("nudged", "Nudged", sortable: false, has_data: false),
  ]
  live table = data_table.table(lines, line => line.rank?.name else "all", @columns)

  <data_table.Table
    table={@table}
    label="Rallies carried, by the proposer's rank"
    cards={false}
    class="scores"
  >
    view cell(line, field) {
      match field {
        "proposer" => <Proposer rank={line.rank}/>
        "left_alone" => <Cell score={line.row.left_alone} rank={line.rank}/>
        else => <Cell score={line.row.nudged} rank={line.rank}/>
      }
    }
  </data_table.Table>
}

view Proposer(rank: Rank?) {
  if rank is some(grown) and grown.threshold is some(votes) {
    <RankName rank={grown}/>" " <small>"needs {votes} votes"</small>
  } else {
    <b>"All"</b>
  }
}

view Cell(score: Score, rank: Rank?) {
  <span class.none-yet={score.closed == 0}>{wording.cell(score)}</span>
  <div class="track">
    if score.percent() is some(percent) { <Swatch rank={rank} style.width="{percent}%"/> }
  </div>
}

view DiaryEntry(entry: Entry, pack: Size) {
  <li>
    <p class="verdict">
      {wording.before_rank(entry, pack)}
      <RankName rank={entry.verdict.rank}/>
      {wording.after_rank(entry)}
    </p>
    <p>"Voters: " <span class="voters">{wording.voters(entry, pack)}</span></p>
    if wording.hunt(entry) is some(hunt) { <p class="hunt">{hunt}</p> }
  </li>
}
