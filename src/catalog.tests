import test_tabs { open_tab }
import server/scenarios
import ./main { play }

test "a new server tells a visitor that it has no recipes" with scenarios, test_tabs {
  play(() => {
    expect open_tab("/").is_visible("No recipes have been posted yet.")
  })
}
