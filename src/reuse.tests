import test_tabs { css }
import server/scenarios
import ./account { joined }
import ./fixtures { elm_street, handing_in, published, supervisor }
import ./main { play }

with scenarios

test "a supervisor is warned before publishing a copy whose ranges trainees can read"
    with test_tabs {
  play(() => {
    sue = supervisor()
    id = published(sue, elm_street())
    _ = joined("ann").send(handing_in(id, [0, 0, 0, 0]))
    tab = sue.open_tab("/cases/{id}")
    for step in ["More", "Make a copy", "Save draft", "Publish"] { tab.click(step) }
    expect tab.texts(css("dialog .alert")) == [
      "This case has ranges in common with Elm Street. A trainee who hands in one can read them before trying another.",
    ]
  })
}
