import test_tabs { css }
import server/scenarios
import ./helpers { joined, line_up, panel_of, run_week, signed_in, table_rows }
import ./main { play }

with scenarios, test_tabs

test "a listener sees how their own answers have changed, and nobody else's" {
  play(() => {
    (admin, panel) = (signed_in("admin"), panel_of(2))
    ids = line_up(admin, ["Minuit", "Aube", "Midi"])
    run_week(admin, panel, ids, ["?D", "DL", "-L"])
    run_week(admin, panel, ids, ["LD", "-L", "-L"])
    run_week(admin, panel, ids, ["-D"])
    run_week(admin, panel, ids, ["TD"])

    tab = panel[0].open_tab("/")
    tab.click("My answers")
    expect table_rows(tab)
      == ["Minuit Les Ondes | 1 2 4 | Tired of it | 4", "Aube Les Ondes | 1 | Dislike it | 1"]
    expect tab.count(css(`.step[aria-label="Week 2: Like it"]`)) == 1
    expect tab.texts(css(".stats dd")) == ["2", "1", "1"]
  })
}

test "a song that a listener came back to isn't counted as one that they wore out" {
  play(() => {
    (admin, panel) = (signed_in("admin"), panel_of(1))
    ids = line_up(admin, ["Minuit", "Aube"])
    run_week(admin, panel, ids, ["T", "?"])
    run_week(admin, panel, ids, ["L", "L"])
    expect panel[0].open_tab("/history").texts(css(".stats dd")) == ["2", "1", "0"]
  })
}

test "a listener's history shows their last ten answers for a song" {
  play(() => {
    (admin, panel) = (signed_in("admin"), panel_of(1))
    ids = line_up(admin, ["Minuit"])
    for _ in 1..=11 { run_week(admin, panel, ids, ["L"]) }
    expect panel[0].open_tab("/history").texts(css(".step")) == List.filled_by(10, i => "{i + 2}")
  })
}

test "a newcomer's history is empty" {
  play(() => {
    expect joined("ann")
      .open_tab("/history")
      .is_visible("Your answers will gather here, week by week.")
  })
}
