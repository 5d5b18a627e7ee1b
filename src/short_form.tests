// Which of the earlier cooks' changes the review form shows.
import test_tabs { BrowserTab, css, role }
import server/scenarios
import ../share/changes { Change, replacing }
import ./helpers/accounts { invited, joined, signed_in }
import ./helpers/examples { banana_bread, entry }
import ./helpers/steps { begin_review, newest_id, posted, rate, review_by }
import ./main { play }

const butter = "115 g butter"

// From the commonest to the rarest.
const fats: List<Text> = ["oil", "lard", "ghee", "yogurt", "margarine", "applesauce", "avocado"]

// Posts a recipe whose butter has had this many replacements, each by one cook more than the next.
// The rarest is reported first.
fn with_replacements(count: Int) -> Text {
  id = posted(banana_bread())
  for at, fat in reverse fats[..count] {
    for cook in 0..count - at {
      rate(invited("{fat}{cook}").0, id, 4, [replacing("butter", fat)])
    }
  }

  id
}

fn boxes(tab: BrowserTab, row: Str) -> List<Text> { tab.texts(css("[aria-label='{row}'] .tick")) }

fn butter_boxes(substitutes: [Text]) -> List<Text> {
  standard: List<Text> = ["Left out", "Doubled"]
  standard + substitutes.map(fat => "Replaced with {fat}")
}

fn show_buttons(tab: BrowserTab) -> List<Text> {
  tab.texts(css(".picker button")).filter(label => label.starts_with("Show"))
}

test "a row shows the five commonest replacements, and the rest on request"
    with scenarios, test_tabs {
  play(() => {
    tab = begin_review(joined("ann"), with_replacements(7), "I changed something")
    expect boxes(tab, butter) == butter_boxes(fats[..5]) and show_buttons(tab) == ["Show 2 more"]
    tab.click("Replaced the butter with lard")
    expect boxes(tab, butter) == butter_boxes(fats[..5])
    tab.click("Show 2 more")
    expect boxes(tab, butter) == butter_boxes(fats) and show_buttons(tab) == []
    expect tab.is_focused(role(:group, name: butter))

    tab.click("Replaced the butter with avocado")
    tab.reload()
    expect tab.is_checked("Replaced the butter with avocado")
      and show_buttons(tab) == ["Show 1 more"]
  })
}

test "a row with just five replacements has no button" with scenarios, test_tabs {
  play(() => {
    tab = begin_review(joined("ann"), with_replacements(5), "I changed something")
    expect boxes(tab, butter) == butter_boxes(fats[..5]) and show_buttons(tab) == []
  })
}

test "a cook's own rare change is shown beside the five, and an edit keeps it"
    with scenarios, test_tabs {
  play(() => {
    id = with_replacements(7)
    cook = signed_in("avocado0")
    tab = cook.open_tab("/recipes/{id}/review/{newest_id(cook, id)}")
    expect boxes(tab, butter) == butter_boxes(fats[..5] + fats[6..])
    expect tab.is_checked("Replaced the butter with avocado")
      and show_buttons(tab) == ["Show 1 more"]
    tab.type(css("textarea"), "Green.")
    tab.click("Save review")
    expect review_by(cook, id) == entry(4, [replacing("butter", "avocado")], "Green.")
  })
}

test "each row has its own five, and its own button" with scenarios, test_tabs {
  play(() => {
    id = posted(banana_bread())
    for fat in fats {
      rate(invited(fat).0, id, 4, [
        replacing("butter", fat),
        :other("Fried in {fat}"),
        :other("Topped with {fat}"),
        :doubled("sugar"),
      ])
    }

    tab = begin_review(joined("ann"), id, "I changed something")
    expect show_buttons(tab) == ["Show 2 more", "Show 9 more"]
    tab.click("Show 9 more")
    expect boxes(tab, "Anything else").size == 14 and boxes(tab, butter) == butter_boxes(fats[..5])
  })
}

test "five of one review's 80 changes are shown, and a hidden one is still suggested"
    with scenarios, test_tabs {
  play(() => {
    (id, ann) = (posted(banana_bread()), joined("ann"))
    spices = List.filled_by(80, at => "Added spice {at}")
    rate(joined("bo"), id, 4, spices.map(words => Change.other(words)))
    tab = begin_review(ann, id, "I changed something")
    expect boxes(tab, "Anything else") == spices[..5] and show_buttons(tab) == ["Show 75 more"]

    tab.click("Something else…")
    tab.type("What else did you change?", "added SPICE 42")
    expect tab.texts(role(:option)) == ["Added spice 42"]
    tab.press("enter")
    expect boxes(tab, "Anything else") == spices[..5] + spices[42..43]
    expect tab.is_checked("Added spice 42") and show_buttons(tab) == ["Show 74 more"]
    tab.click("Post review")
    expect review_by(ann, id) == entry(4, [:other("Added spice 42")])
  })
}

test "a cook counts once for a change, and their own other reviews count too"
    with scenarios, test_tabs {
  play(() => {
    (id, ann, bo) = (posted(banana_bread()), joined("ann"), joined("bo"))
    for spice in ["Mace", "Clove", "Ginger"] {
      rate(ann, id, 4, [replacing("butter", "avocado"), :other(spice)])
    }

    for fat in fats[..5] {
      for cook in [copy ann, copy bo] { rate(cook, id, 4, [replacing("butter", fat)]) }
    }

    tab = begin_review(ann, id, "I changed something")
    expect boxes(tab, butter) == butter_boxes(fats[..5]) and show_buttons(tab) == ["Show 1 more"]
    expect boxes(tab, "Anything else") == ["Mace", "Clove", "Ginger"]
  })
}

test "a something else sits beside its box on the review form, as the other ticks do"
    with scenarios, test_tabs {
  play(() => {
    id = posted(banana_bread())
    rate(joined("ann"), id, 4, [:other("הוספתי רום!")])
    tab = begin_review(joined("bo"), id, "I changed something")
    heights = tab.bounding_boxes(css(".tick")).map(box => box.height)
    expect heights.size == 13 and heights.all(height => height < heights[0] + 5.0)
  })
}
