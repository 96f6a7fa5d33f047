// Reads the notebook in the page's words.
import ../notebook/diary { Diary }
import ../notebook/notebook { Notebook }
import ../notebook/wording

// The cells from the alphas' down, with those for all of the ranks at the end.
pub fn table_cells(notebook: Notebook) -> List<Text> {
  (notebook.rows[..] + [notebook.all()]).flat_map(row => [
    wording.cell(row.left_alone),
    wording.cell(row.nudged),
  ])
}

// Each entry's verdict, its voters and any hunt.
pub fn diary_lines(diary: Diary, pack: Size = 0) -> List<List<Text>> {
  diary.entries.map(entry => {
    var said: List<Text> = [
      "{wording.before_rank(entry, pack)}{entry.verdict.rank.name}{wording.after_rank(entry)}",
      wording.voters(entry, pack),
    ]
    if wording.hunt(entry) is some(hunt) { said.push(hunt) }
    said
  })
}
