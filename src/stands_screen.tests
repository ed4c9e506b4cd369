// The survey, through the page.
import test_tabs { css }
import server/scenarios
import ./kuusiharju { kuusiharju }
import ./main { play }

with scenarios, test_tabs

test "the table lists every stand by number, and adds up those that it shows" {
  play(() => {
    here = kuusiharju()
    tab = here.aino.open_tab("/forests/{here.id}/stands")
    expect tab.texts(css("tbody .row-link")) == List.filled_by(14, i => "Stand {i + 1}")
    expect tab.texts(css("tbody tr:nth-child(3) td"))[..7]
      == ["Stand 3", "Aino", "1.80 ha", "Mixed", "1, 2, 4, 5, 6, 7", "–", "2029"]
    expect tab.texts(css("tbody tr:nth-child(4) td"))[5..7] == ["2023", "–"]
    expect tab.is_visible("26.8 ha in all")
    tab.type("Search", "Liisa")
    expect tab.count(css("tbody .row-link")) == 4 and tab.is_visible("8.2 ha in all")
  })
}
