import test_tabs { open_tab }
import ./helpers { copied_note }

test "the note that's copied has the result and the choices that are on the page" with test_tabs {
  tab = open_tab("/")
  tab.click("First published")
  tab.type("Match on", "Last shared period")
  note = copied_note(tab)
  expect note.contains("Prices rose 116.6% from 2005 Q1 to 2024 Q4. That’s +3.99% a year.")
  expect note.contains("the first edition is used")
    and note.contains("matched on the last shared period")
}
