// A week's results as a spreadsheet, to take to the playlist meeting or the scheduling software.
import browser
import messages
import ../../share/advice
import ../../share/answers { Answer }
import ../../share/shifts { returning_fans }
import ../../src/results { Report, SongResult }
import ./advice_labels { advice_label }
import ./answer_labels { answer_label }
import ./spreadsheet { songs_sheet }

table Say              | text: Literal? {
  file_name(week: Int) | `week-{week}.csv`
  title                | `Title`
  artist               | `Artist`
  advice               | `Advice`
  returning_fans       | `Returning fans`
  fans_now_tired       | `Fans now tired`
}

Say is translated

pub fn results_sheet(report: Report) -> File {
  songs_sheet(say(:file_name(report.dates.number)), headings(), report.songs.map(cells))
}

fn headings() -> List<Text> {
  [say(:title), say(:artist), say(:advice)]
    + Answer.all.map(answer => answer_label(answer))
    + [say(:returning_fans), say(:fans_now_tired)]
}

fn cells(song: SongResult) -> List<Text> {
  fans = returning_fans(song.comparison)
  [Text(song.name.title), Text(song.name.artist), advice_label(advice.advise(song.tally))]
    + Answer.all.map(answer => "{song.tally.count(answer)}")
    + ["{fans.answered()}", "{fans.tired}"]
}
