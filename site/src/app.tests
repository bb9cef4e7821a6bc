import test_tabs { css, open_tab }

with test_tabs

test "the page opens on the region's verdict and its three trends" {
  tab = open_tab("/")
  expect tab.texts(css("h1")) == ["The fall looks like missing reports, not missing patients"]
  expect tab.texts(css(".trend-card strong")) == ["−19.4%", "−1.0%", "−0.2%"]
  expect tab.texts(css(".headline p")) == [
    "Reported visits are down 19.4%. With gaps and likely typing errors estimated, they’re down 0.2%, and at facilities that reported throughout they’re down 1.0%.",
  ]
}
