import test_tabs { BrowserTab, becomes_true, css }
import ./helpers { open_demonstration }

with test_tabs

fn captions(tab: BrowserTab) -> List<Text> { tab.texts(css(".print")) }

test "the tutor's print is marked as the tutor's" {
  set_time_limit(40m)
  tab = open_demonstration()
  expect becomes_true(40s, () => not captions(tab).is_empty())
  expect captions(tab) == ["Tutor: Still 20 s"]
}
