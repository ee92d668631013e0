import test_tabs { css, open_tab }

with test_tabs

test "lifting the stone finds a poem, which is still there after a reload" {
  tab = open_tab("/")
  expect tab.texts(css("h1")) == ["Poems Left at the Waterfall"]
  tab.click("Lift the stone")
  expect tab.texts(css("h1")) == ["The first night"]
  lines = tab.texts(css(".letter .verse p"))
  expect lines.size == 3
  tab.reload()
  expect tab.texts(css(".letter .verse p")) == lines
}
