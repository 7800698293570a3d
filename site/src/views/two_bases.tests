// A paste that holds two bases, whether it's new or was saved before that was refused.
import test_tabs { css, role }
import ../study { Inflation }
import ./helpers { copied_note, headline_of, open_saved, study_of }

with test_tabs

const two_bases: Str = "2010 = 100\n2017 120\n2018 125\n2019 = 100\n2019 100\n2020 103"
const refusal: Str = "Line 4: This line states a base, and there are figures above and below it. Paste each base separately."

test "two bases are refused as a fragment and as the inflation index" {
  tab = open_saved(study_of(["2017 100, 2020 110"]))
  (open, save) =
    each(("Paste a fragment", "Add fragment"), ("Paste an inflation index", "Adjust by this index"))
  before = tab.stored(:local, "study")
  tab.click(open)
  tab.type(css("dialog input[autofocus]"), "Both")
  tab.type("Figures", two_bases)
  tab.click(save)
  expect tab.texts(css(".problems li")) == [refusal] and tab.stored(:local, "study") == before
}

test "a saved fragment that's now refused keeps its text, and is said to be left out" {
  tab = open_saved(study_of([two_bases]))
  expect tab.texts(css(".fragments .danger")) == ["Left out, since its figures can’t be used"]
  expect tab.texts(css("main .empty"))
    == ["The ticked fragments’ figures can’t be used. Edit one to see why."]
  tab.click("Edit A")
  expect tab.value(role(:field, "Figures")) == two_bases
  expect tab.texts(css(".problems li")) == [refusal]
}

test "a saved inflation index that's now refused keeps its text, and is said to be left out" {
  var study = study_of(["2017 100, 2020 110"])
  study.inflation = Inflation { name: "Both", text: two_bases }
  study.choices.is_real = true
  tab = open_saved(study)
  expect headline_of(tab) == "Prices rose 10.0% from 2017 to 2020"
  expect tab.texts(css(".step .danger")) == ["“Both” is left out, since its figures can’t be used."]
  expect tab.is_disabled("Adjust for inflation") and not copied_note(tab).contains("Both")
  tab.click("Edit the inflation index")
  expect tab.value(role(:field, "Figures")) == two_bases
  tab.type("Figures", "2017 100\n2020 100")
  tab.click("Adjust by this index")
  expect headline_of(tab) == "After inflation, prices rose 10.0% from 2017 to 2020"
  expect tab.count(css(".step .danger")) == 0 and copied_note(tab).contains("Both")
}
