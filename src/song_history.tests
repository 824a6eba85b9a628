import random
import test_tabs { BrowserTab, css }
import server/scenarios
import ./helpers {
  add_song, line_up, panel_of, proposed, run_totals, run_week, signed_in, table_rows,
}
import ./main { play }
import ./songs

with scenarios, test_tabs

fn has_ribbon(tab: BrowserTab, tip: Str) -> Bool {
  tab.count(css(`.ribbon[data-tip="` + tip + `"]`)) == 1
}

test "a song's screen follows its listeners from not knowing it, through liking it, to fatigue" {
  play(() => {
    (admin, panel) = (signed_in("admin"), panel_of(6))
    ids = line_up(admin, ["Minuit"])
    for letters in ["????L-", "LLL?L-", "------", "TTL-LD"] {
      run_week(admin, panel, ids, [letters])
    }

    tab = admin.open_tab("/songs/{ids[0]}")
    expect tab.is_visible("Week 4 · Worn out for 2 of the 5 who know it.")

    expect tab.texts(css("svg .week")) == ["Week 1", "Week 2", "Week 4"]
    expect tab.texts(css("svg .advice")) == ["Give it time", "Play heavily", "Rest it"]
    expect tab.texts(css("svg .block text")) == ["4", "1", "1", "4", "2", "2", "1"]
    expect tab.count(css(".ribbon")) == 5
    expect has_ribbon(tab, "Don't know it → Like it: 3 listeners")
    expect has_ribbon(tab, "Like it → Tired of it: 2 listeners")

    // A listener is 54 high, below a margin of 28. These two are the last of week 2's five, and
    // the third and fourth of week 4's.
    expect tab.attribute(css(".ribbon.tiring"), "d")
      == "M 519 190 C 720 190 720 136 921 136 V 244 C 720 244 720 298 519 298 Z"

    expect tab.is_visible("The same listeners, from week 2 to week 4")
    expect tab.is_visible("4 listeners answered in both weeks.")
    expect tab.texts(css(".shifts .chip")) == ["Like it"]
    expect tab.texts(css(".shifts small")) == ["Like it: 2 · Tired of it: 2"]
    expect tab.is_visible("4 said so in week 2. In week 4:")
    expect table_rows(tab) == [
      "Week 4 |  | 5 | 100% | 40% | 40% | 20% | 2 of 4 | Rest it",
      "Week 3 |  | 0 | – | – | – | – | – | Give it time",
      "Week 2 |  | 5 | 80% | 100% | 0% | 0% | 0 of 1 | Play heavily",
      "Week 1 |  | 5 | 20% | 100% | 0% | 0% | – | Give it time",
    ]
    expect not tab.is_visible("Delete")

    tab.click("Songs")
    expect table_rows(tab) == ["Minuit Les Ondes | Unplaced | Rest it Fading Few answers | 4 | "]
  })
}

test "a week that nobody answers leaves a song its latest advice, its mark and its proposal" {
  play(() => {
    (admin, panel) = (signed_in("admin"), panel_of(10))
    ids = line_up(admin, ["Minuit"])
    for totals in ["0/10/0/0", "0/8/2/0", "0/0/0/0"] { run_totals(admin, panel, ids, [totals]) }
    tab = admin.open_tab("/results?week=3")
    expect tab.texts(css(".verdict:has(.entry) h2")) == ["Give it time 1"]
    expect tab.texts(css(".entry p")) == ["Nobody answered."]

    tab.visit("/songs/{ids[0]}")
    expect tab.texts(css(".latest > *"))
      == ["Play heavily", "Week 2 · Liked by 8 of the 10 who know it.", "Fading"]
    tab.click("Songs")
    expect tab.texts(css("tbody .chip")) == ["Play heavily", "Fading"]
    expect proposed(admin) == ["Minuit heavy 1 2"]
  })
}

test "the chart has the last eight weeks" {
  play(() => {
    (admin, panel) = (signed_in("admin"), panel_of(1))
    ids = line_up(admin, ["Minuit"])
    for _ in 1..=9 { run_week(admin, panel, ids, ["L"]) }
    tab = admin.open_tab("/songs/{ids[0]}")
    expect tab.texts(css("svg .week")) == List.filled_by(8, i => "Week {i + 2}")
    expect tab.count(css(".ribbon")) == 7
  })
}

test "a programmer corrects a song, puts it in the line-up, and deletes it" {
  play(() => {
    admin = signed_in("admin")
    tab = admin.open_tab("/songs/{add_song(admin, "Minit")}")
    tab.click("Correct the name")
    tab.type("Title", "Minuit")
    tab.click("Save")
    tab.click("In the line-up")
    expect tab.texts(css("h1")) == ["Minuit"]
    expect admin.send(Server.songs.library())[0].is_in_lineup

    tab.click("Delete")
    tab.click(css("dialog button", text: "Delete"))
    expect tab.is_visible("There are no songs yet. Add the first one above.")
  })
}

test "the shifts of an earlier week can be read without a mouse" {
  play(() => {
    (admin, panel) = (signed_in("admin"), panel_of(3))
    ids = line_up(admin, ["Minuit"])
    for letters in ["???", "LLD", "TLD"] { run_week(admin, panel, ids, [letters]) }
    tab = admin.open_tab("/songs/{ids[0]}")
    expect has_ribbon(tab, "Don't know it → Like it: 2 listeners")
    tab.type("Weeks to compare", "Week 1 → Week 2")
    expect tab.is_visible("The same listeners, from week 1 to week 2")
    expect tab.texts(css(".shifts .chip")) == ["Don't know it"]
    expect tab.texts(css(".shifts small")) == ["Like it: 2 · Dislike it: 1"]
  })
}

// What the cards under the chart say, in the words of the ribbons' tooltips.
fn shifts_in_words(tab: BrowserTab) -> List<Text> {
  var found = List<Text>()
  for i, earlier in tab.texts(css(".shifts .chip")) {
    for part in tab.texts(css(".shifts small"))[i].split_text(" · ") {
      found.push(
        "{earlier} → {part} {if part.ends_with(": 1") { "listener" } else { "listeners" }}"
      )
    }
  }

  found
}

test "every ribbon's count is also written out under the chart" {
  set_time_limit(5m)
  play(() => {
    (admin, panel) = (signed_in("admin"), panel_of(6))
    ids = line_up(admin, ["Minuit"])
    var rng = random.new(each(1, 2, 3))
    for week in 1..=6 {
      letters = panel.map(_ => Text(["?", "L", "T", "D", "-"][rng.below(5)])).join("")
      run_week(admin, panel, ids, [if week == 3 { "-" } else { letters }])
    }

    tab = admin.open_tab("/songs/{ids[0]}")
    var written = List<Text>()
    for choice in tab.texts(css("header select option")) {
      tab.type("Weeks to compare", choice)
      written.append(shifts_in_words(tab))
    }

    expect written.size == tab.count(css(".ribbon"))
    for tip in written {
      expect tab.count(css(`.ribbon[data-tip="` + tip + `"]`)) == written.count(it => it == tip)
    }
  })
}
