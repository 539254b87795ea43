import test_tabs { css }

import ../steps { figures, headline, night_field, open_june }

with test_tabs

test "the home market is remembered" {
  tab = open_june()
  tab.type("Home market", "Narok")
  tab.reload()
  expect tab.value("Home market") == "Narok"
  expect tab.texts(css(".headline h2")) == ["The news never said go."]
  expect figures(tab) == ["0", "0", "0", "—", "—"]
}

test "settings that were stored before nights were counted are kept, with a night at 0" {
  tab = open_june()
  tab.store(:local, "choices", `{"home":"","farmer":{"bags":1,"news_delay":1,"shelf_life":7}}`)
  tab.reload()
  expect tab.value("Load, in 90 kg bags") == "1" and tab.value(night_field) == "0"
  expect headline(tab) == "0 0 7"
}
