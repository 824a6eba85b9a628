// A closed week's advice, and the figures behind it.
import fields
import icons { Icon }
import messages
import extra/data_table
import ../../share/advice { Advice, loved_percent, worn_out_percent }
import ../../src/results { Report, SongResult }
import ../../src/state { SongName }
import ./advice_labels { AdviceIcon, FadingMark, advice_label, tone_of }
import ./figures_table { FigureCell, Figures, FiguresNote, figure_columns }
import ./layout { Shell }
import ./results_sheet { results_sheet }
import ./song_label { SongLabel, SongLink, song_address }
import ./tally_views { FewAnswersMark, Legend, reason }
import ./week_labels { week_days, week_name }

table Say                     | text: Literal? {
  results                     | `Results`
  none_yet                    | `No results yet`
  none_yet_detail             | `They'll be here as soon as the first week closes.`
  heading(week: Int)          | `Advice from week {week}`
  turnout(count: Int)         | `{count, plural, one {# listener} other {# listeners}} took part`
  download                    | `Download`
  nothing                     | `No songs this week.`
  figures                     | `The figures`
  song                        | `Song`
  how                         | `How the advice is worked out`
  first_that_fits             | `A song gets the first of these that fits.`
  rule_unfamiliar             | `Give it time, if fewer than half of those answering know it.`
  rule_disliked               | `Drop it, if “Dislike it” outnumbers each of the other two opinions.`
  rule_worn_out(percent: Int) | `Rest it, if at least {percent}% of those who know it are tired of it.`
  rule_loved(percent: Int)    | `Play it heavily, if at least {percent}% of those who know it like it.`
  rule_divided                | `Otherwise the panel is divided, so give it time.`
}

Say is translated

view ResultsScreen(week: Int? = none) at "/results" in Shell {
  live report = await Server.results.report(week)

  <title>{say(:results)}</title>
  if @report is some(report) {
    <ReportHeader report={report}/>
    <div class="verdicts">
      for kind in Advice.all key kind {
        <AdviceColumn
          kind={kind}
          songs={report.songs.filter(song => advice.advise(song.tally) == kind)}
        />
      }
    </div>
    <section>
      <header><h2>{say(:figures)}</h2><Legend/></header>
      <SongsTable songs={report.songs}/>
      <FiguresNote/>
    </section>
  } else {
    <div class="empty">
      <Icon name={icons.chart_bar_big}/>
      <h1>{say(:none_yet)}</h1>
      <p>{say(:none_yet_detail)}</p>
    </div>
  }
  <Method/>
}

view ReportHeader(report: Report) {
  live number = report.dates.number

  <header>
    <hgroup>
      <h1>{say(:heading(@number))}</h1>
      <p>"{week_days(report.dates)} · {say(:turnout(report.turnout))}"</p>
    </hgroup>
    <div class="row">
      if @number > 1 {
        <a class="button" href="/results?week={@number - 1}">
          <Icon name={icons.chevron_left}/>
          {week_name(@number - 1)}
        </a>
      }
      if @number < report.last_closed {
        <a class="button" href="/results?week={@number + 1}">
          {week_name(@number + 1)}
          <Icon name={icons.chevron_right}/>
        </a>
      }
      <button class="ghost" on.click={Files.download(results_sheet(report))}>
        <Icon name={icons.download}/>
        {say(:download)}
      </button>
    </div>
  </header>
}

// The clearest cases come first.
view AdviceColumn(kind: Advice, songs: List<SongResult>) {
  live ranked = songs.sorted_by(song => -strength(kind, song))

  <div class="verdict tone-{tone_of(kind).name}">
    <h2>
      <AdviceIcon advice={kind}/>{advice_label(kind)}<span class="count">"{songs.size}"</span>
    </h2>
    if songs.is_empty() { <p class="muted">{say(:nothing)}</p> }
    for song in @ranked {
      <div class="entry">
        <a href={song_address(song.id)}><SongLabel name={song.name}/></a>
        <p>{reason(song.tally)}</p>
        <div class="row">
          if song.comparison?.shifts.is_fading() else false { <FadingMark/> }
          <FewAnswersMark tally={song.tally}/>
        </div>
      </div>
    }
  </div>
}

fn strength(kind: Advice, song: SongResult) -> Int {
  share = if kind is :more_time {
    song.tally.percent_known()
  } else {
    song.tally.percent_of_known(tone_of(kind))
  }

  share else 0
}

data Row { id: Text, name: SongName, figures: Figures }

Row is fields.Fields

view SongsTable(songs: List<SongResult>) {
  live rows = songs.map(song => Row {
    id: song.id,
    name: song.name,
    figures: Figures(song.tally, song.comparison),
  })

  live columns =
    [data_table.column("name.title", say(:song), cell_class: "wrap")] + figure_columns()
  live table = data_table.table(@rows, row => row.id, @columns, default_sort: "-figures.known")

  <data_table.Table table={@table} label={say(:figures)}>
    view cell(row, field) {
      if field == "name.title" {
        <SongLink class="roomy" song_id={row.id} name={row.name}/>
      } else {
        <FigureCell figures={row.figures} field={field}/>
      }
    }
  </data_table.Table>
  if @table.page_count > 1 { <data_table.Footer table={@table}/> }
}

view Method() {
  <details>
    <summary>{say(:how)}</summary>
    <p>{say(:first_that_fits)}</p>
    <ol>
      <li>{say(:rule_unfamiliar)}</li>
      <li>{say(:rule_disliked)}</li>
      <li>{say(:rule_worn_out(worn_out_percent))}</li>
      <li>{say(:rule_loved(loved_percent))}</li>
      <li>{say(:rule_divided)}</li>
    </ol>
  </details>
}
