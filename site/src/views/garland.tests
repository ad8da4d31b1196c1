import test_tabs { css }
import ../host { open_sample, read_next_card }

test "each padrino's own flag is colored as they're thanked" with test_tabs {
  tab = open_sample()
  hers = css(`.lit[data-tip="Doña Cuca Saldívar"]`)
  expect (tab.count(css(".flag")), tab.count(css(".lit")), tab.count(hers)) == (16, 4, 0)
  _ = read_next_card(tab)
  expect (tab.count(css(".flag")), tab.count(css(".lit")), tab.count(hers)) == (16, 7, 1)
  expect tab.is_visible("Padrinos thanked: 7 of 16")
}
