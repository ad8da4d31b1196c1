import test_tabs { css }
import ../host { names_on, open_sample }

test "the controls change language, and the dance stays as it was" with test_tabs {
  tab = open_sample()
  names = names_on(tab, ".next-card")
  tab.click("Español")
  expect tab.is_visible("Padrinos mencionados: 4 de 16") and tab.is_visible("10 de 15 en el salón")
  expect tab.texts(css(".next-card h2")) == ["La cena con mariachi"]
  expect names_on(tab, ".next-card") == names
  tab.click("English")
  expect tab.is_visible("Read this card")
}
